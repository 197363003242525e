import ./letters { stroke_of }

test "a restoration may be one stone out, and no more" {
  expect Gap { space: each(23, 24, 25) }.restore("SLAVES").text() == "[SLAVES]"
  expect Gap { space: 22 }.restore("SLAVES") fails :too_wide
  expect Gap { space: 26 }.restore("SLAVES") fails :too_narrow
}

test "it's the width that counts, and not the number of letters" {
  gap = Gap { space: 12 }
  expect gap.restore(each("MW", "LOT", "IIIIII")) succeeds
  expect gap.restore("MOW") fails :too_wide
  expect gap.restore("III") fails :too_narrow
}

test "only letters can be restored" {
  expect Gap { space: each(0, 12) }.restore(each("", "A]B", "A B", "lot", "É")) fails :not_letters
}

test "a restoration has to account for the stroke at each edge" {
  upright = stroke_of('P', :left)
  arms = stroke_of('E', :right)
  gap = Gap { space: 24, strokes: [upright, arms] }
  expect gap.restore(each("PURPLE", "HECATE")) succeeds
  expect gap.restore("SENATE") fails Objection.against(Stroke { side: :left, .. })
  expect gap.restore("PEARLS") fails Objection.against(Stroke { side: :right, .. })
}

test "surviving letters stay outside the brackets, and can't be written over" {
  gap = Gap { head: "PI", space: 16, tail: "S" }
  expect gap.fit("PIRATES")?.text() == "PI[RATE]S"
  expect gap.fit(each("PRIESTS", "PIRATED", "PIS", "PI", "")) is none
  expect Gap { head: "AB", space: 1, tail: "BA" }.missing_from("ABA") is none
}

test "either the whole word or its missing letters can be typed" {
  gap = Gap { head: "PI", space: 20 }
  expect gap.letters_meant(Entry { text: each("PIRATES", "RATES") }) == "RATES"
  expect gap.letters_meant(Entry { text: "PIG" }) == "G"

  // The missing letters of LLAMA begin like the word itself.
  expect Gap { head: "L", space: 18 }.letters_meant(Entry { text: each("LLAMA", "LAMA") }) == "LAMA"
}

test "a whole word is never taken for the missing letters, even if they'd fit" {
  gap = Gap { head: "L", space: 18 }
  expect gap.letters_meant(Entry { text: "LAMA", is_whole_word: true }) == "AMA"
  expect gap.letters_meant(Entry { text: each("MAIL", "L"), is_whole_word: true }) is none
}

test "letters that disagree are taken for the missing ones until they're two stones over" {
  expect Gap { head: "PI", space: 19 }.letters_meant(Entry { text: "RATES" }) == "RATES"
  expect Gap { head: "PI", space: 18 }.letters_meant(Entry { text: "RATES" }) is none
}

test "a fragment narrows the hole, and takes the place of the stroke on its side" {
  left = stroke_of('P', :left)
  right = stroke_of('S', :right)
  gap = Gap { space: 25, strokes: [left, right] }
  expect gap.joined(Fragment { side: :left, letters: "PI" })
    == Gap { head: "PI", space: 19, strokes: [right] }
  expect gap.joined(Fragment { side: :right, letters: "ES" })
    == Gap { space: 17, tail: "ES", strokes: [left] }
}
