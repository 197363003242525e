import ./evidence { Damage, Passage, Remains, Word }
import ./gap { Gap }

const asked = GapId { floor: :court, letter: 'a' }
const other = GapId { floor: :baths, letter: 'a' }

// In `line`, ? stands for the floor's one gap.
fn passage(floor: Floor, line: Str) -> Passage {
  words = line.words().map(word => {
    if word == "?" { Word.damaged(GapId { floor, letter: 'a' }) } else { Word.intact(word) }
  })

  Passage { floor, part: :panel, lines: [words] }
}

// A gap that VOW, LAW and LOT all fit, and one line on another floor.
fn site(elsewhere: Str, remains: Remains = :broken(Gap { space: 13 })) -> Evidence {
  Evidence {
    passages: [passage(:court, "FLOOR LAID BY ? TODAY"), passage(:baths, elsewhere)],
    damage: Map.of_pairs([
      (asked, Damage { question: :custom, remains: :broken(Gap { space: 13 }) }),
      (other, Damage { question: :custom, remains }),
    ]),
  }
}

fn ranking(evidence: Evidence) -> List<(Text, Int)> {
  cases(evidence, asked).map(case => (case.restoration.text(), case.weight()))
}

test "a word counts for more with each neighbor that it shares" {
  expect ranking(site("LAW AND LAW LAID BY LOT TODAY"))
    == [("[LOT]", 4), ("[LAW]", 2), ("[VOW]", 0)]
}

test "with no parallels, or equal ones, she won't commit herself" {
  expect conviction(site(each("NO SINGING", "BY LAW BY LOT")), asked) is none
  expect conviction(site("OUR LOT"), asked)?.text() == "[LOT]"
}

test "a stock phrase is reported even if its word can't fit" {
  evidence = site("WALL LAID BY ACCIDENT AND BY NIGHT")
  expect stock_phrases(evidence, asked).map(parallel => parallel.phrase()) == ["LAID BY ACCIDENT"]
  expect ranking(evidence).all(((_, weight)) => weight == 0)
}

test "a damaged word is no parallel until fragments have mended it" {
  expect conviction(site("LAID BY ?", :broken(Gap { head: "LO", space: 4 })), asked) is none
  expect ranking(site("LAID BY ?", :mended("LOT")))[0] == ("[LOT]", 3)
}

test "a phrase isn't matched across a gap" {
  expect ranking(site("LAID BY ? LOT"))[0] == ("[LOT]", 1)
}

test "she offers only what agrees with the surviving letters" {
  evidence = site("LAID BY ?", :broken(Gap { head: "L", space: 9 }))
  expect cases(evidence, other).map(case => case.restoration.text()) == ["L[AW]", "L[OT]"]
}
