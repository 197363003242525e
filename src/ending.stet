// The town's history, as the fragments finally have it.
import ./floors { GapId }
import ./game { Game }
import ./page { Page }
import ./questions { Question }
import ./report

// Returns what the player told the world instead, if that was wrong.
fn erratum(game: Game, id: GapId, question: Question) -> Text? {
  article = try game.journal.article(:player, id)
  if article.verdict(game.dig.evidence) != :embarrassed { return none }
  printed = "Erratum: you printed {article.restoration.text()} for {id.label()}"
  if question.meaning_of(article.restoration.word()) is some(meaning) {
    "{printed}, so the guidebooks still say, \"{meaning}\""
  } else {
    "{printed}, which is still quoted at dinners."
  }
}

fn chapter(edit page: Page, game: Game, question: Question, ids: [GapId]) {
  :mended(word) =
    game.dig.evidence.damage_at(ids[0]).remains else panic("the last winter mends every gap")
  meaning = question.meaning_of(word) else panic("a true word is one of its question's readings")
  lead = "  {word.pad_end(9)}"
  page.item(lead, meaning)
  for id in ids {
    if erratum(game, id, question) is some(text) { page.item(" ".repeat(lead.size), text) }
  }
}

// How many footnotes have to be upheld before she'll admit that the winner read the floors.
const footnotes_to_convince = 5

fn parting_words(game: Game) -> Text {
  mine = game.journal.reputation(:player, game.dig)
  hers = game.journal.reputation(:colleague, game.dig)
  upheld = game.journal.articles.count(article => article.footnote_fate(game.dig) == :upheld)
  if not game.journal.articles.any(article => article.author == :player) {
    "\"Three seasons, and never once wrong in print,\" says Dr. Quarrie. \"Or in print.\""
  } else if mine > hers and upheld >= footnotes_to_convince {
    "Dr. Quarrie shuts her card index. \"You read them,\" she says. \"As if somebody had meant"
      + " something.\" That spring a book arrives, dedicated TO MY [FRIEND]."
  } else if mine > hers {
    "\"You've won,\" says Dr. Quarrie, \"though I seldom heard why.\""
  } else if mine == hers {
    "\"A dead heat,\" says Dr. Quarrie. \"We shall have to find another town.\""
  } else {
    "Dr. Quarrie sends you her book. You're thanked in a footnote, for holding the ruler."
  }
}

pub fn history(edit page: Page, game: Game) {
  evidence = game.dig.evidence
  page.say("A SHORT HISTORY OF HALCYRA, FROM ITS FLOORS")
  page.space()
  var unasked = 0
  for question in Question.all {
    ids = evidence.gap_ids().filter(id => evidence.damage_at(id).question == question)
    if ids.is_empty() { unasked += 1 } else { chapter(edit page, game, question, ids) }
  }

  if unasked > 0 {
    page.say("The soil keeps {unasked.with_noun("chapter", "chapters")} for another expedition.")
  }

  report.reputations(edit page, game)
  page.say(parting_words(game))
}
