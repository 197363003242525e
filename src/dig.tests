test "a floor gives up its panel, then its border, and then nothing" {
  var dig = Dig.new(1)
  expect dig.evidence == Evidence {}
  expect dig.brush(:baths) == :panel
  expect dig.evidence.gap_ids().map(id => id.label()) == ["3a", "3b"]
  expect dig.brush(:baths) == :border
  expect dig.brush(:baths) fails :already_clear
  expect dig.days_left == 3 and dig.evidence.passages.size == 2
}

test "a later season's trench is closed" { expect Dig.new(1).brush(:lighthouse) fails :not_opened }

test "a season has five days" {
  var dig = Dig.new(1)
  for floor in [Floor.court, :court, :merchant, :merchant, :baths] { _ = dig.brush(floor) }
  expect dig.brush(:baths) fails :no_days_left
}

test "only panels have holes" (seed: Int) {
  for floor in Floor.all {
    expect unearth(seed, floor, :panel).1.size == 2
    expect unearth(seed, floor, :border).1.is_empty()
  }
}

test "the word that was really there fits its gap" (seed: Int) {
  for question in Question.all {
    expect fresh_gap(seed, question).fit(buried.true_word(seed, question)) is not none
  }
}
