import ./gap
import ./journal { Verdict }

const god = GapId { floor: :court, letter: 'a' }

test "a gap has to be uncovered before it's restored" {
  var game = Game(1)
  expect game.restore(god, "HERMES") fails Unavailable.not_uncovered
}

test "a draft can be replaced or erased, and outlasts a refused one" {
  var game = Game(1)
  game.brush(:court)
  _ = game.restore(god, "HERMES")
  _ = game.restore(god, "HECATE")
  expect game.restore(god, "HERA") fails gap.Objection.too_narrow
  expect game.drafts[god].restoration.text() == "[HECATE]"
  expect game.erase(god) and not game.erase(god)
}

// In town 7 the god is HECATE, and the first fragment has the word's first two letters.
fn with_draft(word: Str) -> Game {
  var game = Game(7)
  game.brush(:court)
  _ = game.restore(god, word)
  game
}

test "a published reading stands or falls as the fragments come" {
  (word, first, second, credit) = each(
    ("HECATE", Verdict.standing, Verdict.confirmed, 6),
    ("HERMES", Verdict.standing, Verdict.embarrassed, -6),
    ("NEREUS", Verdict.embarrassed, Verdict.embarrassed, -6),
  )
  var game = with_draft(word)
  article = game.publish(god) else panic("there's a draft")
  _ = game.winter()
  expect article.verdict(game.dig.evidence) == first
  _ = game.winter()
  expect article.verdict(game.dig.evidence) == second
  expect game.journal.reputation(:player, game.dig) == credit
}

test "what's published can't be revised, erased or published again" {
  var game = with_draft("HERMES")
  _ = game.publish(god)
  expect game.restore(god, "HECATE") fails Unavailable.in_print
  expect not game.erase(god)
  expect game.publish(god) fails Unavailable.in_print
  expect game.journal.articles.map(article => article.restoration.text()) == ["[HERMES]"]
}

test "a gap that's buried or mended can't be published, and one with no draft prints nothing" {
  var game = Game(7)
  expect game.publish(god) fails Unavailable.not_uncovered
  game.brush(:court)
  expect game.can_publish(god) and game.publish(god) is none
  for _ in 0..2 { _ = game.winter() }
  expect game.publish(god) fails Unavailable.mended
  expect not game.can_publish(god) and game.journal.article(:player, god) is none
}

test "a fragment draws in a draft's brackets, or rubs it out" {
  var agreeing = with_draft("HERMES"), contradicted = with_draft("NEREUS")
  _ = agreeing.winter()
  _ = contradicted.winter()
  expect agreeing.drafts[god].restoration.text() == "HE[RMES]" and contradicted.drafts.is_empty()
  expect agreeing.publish(god)?.stake() == 4
}

test "she prints once on a gap, before the fragments come, and only when convinced" {
  var game = with_draft("HERMES")
  game.brush(:merchant)

  // 1a and 2b have parallels. Nothing that she can count settles 1b or 2a.
  expect game.winter().hers.map(article => (article.id.label(), article.restoration.text()))
    == [("1a", "[HECATE]"), ("2b", "[LOT]")]
  expect game.winter().hers.all(article => article.id != god)
}
