test "a floor gives up its panel, then its border, and then nothing" {
  var dig = Dig.new(1)
  expect dig.evidence == Evidence {}
  dig.brush(:baths)
  expect dig.evidence.passages.map(passage => passage.part) == [:panel]
  expect dig.evidence.gap_ids().map(id => id.label()) == ["3a", "3b"]
  dig.brush(:baths)
  expect dig.evidence.passages.map(passage => passage.part) == [:panel, :border]
  expect dig.brush(:baths) fails :already_clear
  expect dig.days_left == 3 and dig.evidence.passages.size == 2
}

test "a later season's trench is closed" { expect Dig.new(1).brush(:lighthouse) fails :not_opened }

test "a season has five days" {
  var dig = Dig.new(1)
  for floor in [Floor.court, :court, :merchant, :merchant, :baths] { dig.brush(floor) }
  expect dig.brush(:baths) fails :no_days_left
}

test "only panels have holes" (seed: Int) {
  for floor in Floor.all {
    expect unearth(seed, floor, :panel).1.size == 2
    expect unearth(seed, floor, :border).1.is_empty()
  }
}

test "the word that was really there fits its gap" (seed: Int) {
  for question in Question.all {
    expect fresh_gap(seed, question).fit(buried.true_word(seed, question)) is not none
  }
}

test "a gap gets one fragment in its first winter, and the rest in its second" (seed: Int) {
  var dig = Dig.new(seed)
  dig.brush(:court)
  id = GapId { floor: :court, letter: 'a' }
  word = buried.true_word(seed, :god)

  first = dig.winter()[0]
  gap = dig.evidence.open_gap(id) else panic("one fragment doesn't fill it")
  expect first.letters.size == 2 and gap.head + gap.tail == first.letters
  expect dig.season == 2 and dig.days_left == 5

  second = dig.winter()[0]
  expect gap.head + second.letters + gap.tail == word
  expect dig.evidence.damage_at(id).remains == :mended(word)
  expect dig.winter().is_empty() and dig.is_finished
}

test "the true word fits after any fragment, and the last winter mends everything" (seed: Int) {
  var dig = Dig.new(seed)
  while not dig.is_finished {
    for floor in Floor.all {
      if floor.season == dig.season { dig.brush(floor) }
    }

    expect dig.winter().all(find => find.letters.size > 0)
    for _, damage in dig.evidence.damage {
      word = buried.true_word(seed, damage.question)
      match damage.remains {
        :broken(gap) => expect gap.fit(word) is not none and not dig.is_finished
        :mended(text) => expect text == word
      }
    }
  }

  expect dig.evidence.damage.size == 18
}

test "a fresh gap always has a rival reading" (seed: Int) {
  for question in Question.all {
    gap = fresh_gap(seed, question)
    expect question.readings().count(reading => gap.fit(reading.word) is not none) >= 2
  }
}

test "nine gaps have a clue, and a winter can name none before its gap is mended" (seed: Int) {
  var dig = Dig.new(seed)
  while not dig.is_finished {
    for floor in Floor.all {
      if floor.season == dig.season { dig.brush(floor) }
    }

    for id in dig.evidence.gap_ids() {
      expect (dig.evidence.open_gap(id) is none) == (dig.clue_if_mended(id) is not none)
    }

    _ = dig.winter()
  }

  clues = dig.evidence.gap_ids().filter_map(id => {
    clue = dig.clue_if_mended(id) else panic("the last winter mends every gap")
    :at(line) = clue else return none
    "{id.label()} {line.label()}"
  })

  expect clues.join(", ")
    == "1b 1.5, 2a 3.2, 3a 3.4, 4a 4.5, 5b 5.4, 6a 4.3, 7a 8.3, 8a 8.5, 9a 9.4"
}
