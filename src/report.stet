// Tells what has come to light: each winter's finds, the gaps' clues, how the words and footnotes
// in print have fared, and the score.
import ./dig { Dig, Find }
import ./evidence { Evidence }
import ./floors { GapId, LineId }
import ./game { Game, Winter }
import ./journal { Article, Author }
import ./page { Page }

// What follows a word that has a footnote.
pub fn citing(footnote: LineId?) -> Text {
  if footnote is some(line) { ", citing {line.label()}" } else { "" }
}

fn footnote_outcome(article: Article, dig: Dig) -> Text? {
  line = try article.footnote
  fate = match try article.footnote_fate(dig) {
    :waits => "waits, with {article.stake()} at stake"
    :upheld => "is upheld, +{article.stake()}"
    :beside_the_point => "is beside the point, -{article.stake()}"
    :falls => "falls with the word, -{article.stake()}"
  }

  "Footnote {line.label()} {fate}."
}

// The word's fate, and on the next line its footnote's.
pub fn outcome(article: Article, dig: Dig) -> Text {
  fate = match article.verdict(dig.evidence) {
    :standing => "stands so far, with {article.stake()} at stake"
    :confirmed => "is confirmed, +{article.stake()}"
    :embarrassed => "is an embarrassment, -{article.stake()}"
  }

  word = "{article.author.title}: {article.restoration.text()} {fate}."
  if footnote_outcome(article, dig) is some(footnote) { "{word}\n{footnote}" } else { word }
}

fn score(game: Game, author: Author) -> Text {
  earned = game.journal.reputation(author, game.dig)
  pending = game.journal.at_stake(author, game.dig.evidence)
  if pending == 0 { "{earned}" } else { "{earned} ({pending} at stake)" }
}

pub fn reputations(edit page: Page, game: Game) {
  page.say("Reputations: you {score(game, :player)}, Dr. Quarrie {score(game, :colleague)}.")
}

pub fn contents(edit page: Page, game: Game) {
  page.say("Proceedings of the Halcyra Antiquarian Society")
  page.space()
  if game.journal.articles.is_empty() { page.row("  Nothing has been published yet.") }
  for article in game.journal.articles.sorted_by(article => article.id.label()) {
    page.item("  {article.id.label()}  ", outcome(article, game.dig))
  }

  reputations(edit page, game)
}

fn describe(find: Find, evidence: Evidence) -> Text {
  match evidence.damage_at(find.id).remains {
    :mended(word) => "The last pieces turn up, and the word is {word}."
    :broken(gap) => "A fragment with {find.letters} on it joins the edge: {gap.bracketed("...")}"
  }
}

fn describe_clue(clue: LineId, evidence: Evidence) -> Text {
  line = evidence.line_at(clue) else return "Its clue is still under the soil."
  words = evidence.wording(line) else panic("a clue has no gap in it")
  "Its clue was line {clue.label()}: {words.join(" ")}"
}

pub fn clue_reply(game: Game, id: GapId) -> Text {
  // The reply is no help where the player can still publish.
  claim if game.dig.evidence.open_gap(id) is not none
      and game.journal.article(:player, id) is none {
    succeeds and result == "It's too soon for that."
  }

  // Nor does it tell whether a footnote is the clue, before the gap is mended.
  claim if game.dig.evidence.open_gap(id) is not none
      and (game.drafts.get(id)?.footnote is not none
        or game.journal.article(:player, id)?.footnote is not none) {
    succeeds and result == "It's too soon for that."
  }

  // A reply is one of three set sentences, unless it's about a line that has been uncovered.
  claim if succeeds {
    result == "It's too soon for that."
      or result == "That gap has no clue."
      or result == "Its clue is still under the soil."
      or (game.clue_if_due(id) is some(:at(line)) and game.dig.evidence.line_at(line) is not none)
  }

  clue = game.clue_if_due(id) else return "It's too soon for that."
  match clue {
    :no_clue => "That gap has no clue."
    :at(line) => describe_clue(line, game.dig.evidence)
  }
}

// `before` is the game as it was when the season ended.
pub fn winter(edit page: Page, before: Game, game: Game, news: Winter) {
  if not news.hers.is_empty() {
    printed = news.hers.map(article => "{article.restoration.text()} for {article.id.label()}")
    page.say("Dr. Quarrie catches the last post, and publishes {printed.join(", ")}.")
  }

  page.say(
    if news.finds.is_empty() {
      "Winter. With no gaps to fill, you spend it washing potsherds."
    } else {
      "Winter. The spoil heap is dug over and sieved, and loose fragments come out of it."
    }
  )

  for find in news.finds {
    page.space()
    page.item("  {find.id.label()}  ", describe(find, game.dig.evidence))
    for author in Author.all {
      article = game.journal.article(author, find.id) else continue

      // An embarrassment is news only once.
      if article.verdict(before.dig.evidence) == :standing {
        page.item("      ", outcome(article, game.dig))
      }
    }

    if before.drafts.get(find.id) is some(draft) and not game.drafts.has(find.id) {
      page.item("      ", "Your pencilled {draft.restoration.text()} is rubbed out, unpublished.")
    }

    if game.dig.clue_if_mended(find.id) is some(:at(line)) {
      page.item("      ", describe_clue(line, game.dig.evidence))
    }
  }
}
