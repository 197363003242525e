import ./gap

const god = GapId { floor: :court, letter: 'a' }

test "a gap has to be uncovered before it's restored" {
  var game = Game(1)
  expect game.restore(god, "HERMES") fails NotOpen.not_uncovered
}

test "a draft can be replaced or erased, and outlasts a refused one" {
  var game = Game(1)
  _ = game.brush(:court)
  _ = game.restore(god, "HERMES")
  _ = game.restore(god, "HECATE")
  expect game.restore(god, "HERA") fails gap.Objection.too_narrow
  expect game.drafts.get(god)?.text() == "[HECATE]"
  expect game.erase(god) and not game.erase(god)
}
