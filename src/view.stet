// Draws the site and its floors.
import ./closeup
import ./dig { Dig }
import ./evidence { Passage, Word }
import ./floors { Floor, GapId, LineId, picture, seasons }
import ./game { Game }
import ./gap { Gap }
import ./page { Page }
import ./report
import ./talk

const frame_columns = 60

pub fn calendar(dig: Dig) -> Text {
  "Season {dig.season} of {seasons}, with {dig.days_left.with_noun("day", "days")} of digging left."
}

fn progress(dig: Dig, floor: Floor) -> Text {
  if floor.season > dig.season { return "opens in season {floor.season}" }
  if dig.evidence.has(floor, :border) { return "clear" }
  if dig.evidence.has(floor, :panel) { "border still buried" } else { "buried" }
}

// The floor's gaps that the player could still publish.
fn unfinished(game: Game, floor: Floor) -> Text {
  ids = game.dig.evidence.gaps_on(floor).filter(id => game.can_publish(id))
  if ids.is_empty() { "" } else { "unpublished: {ids.map(id => id.label()).join(" ")}" }
}

pub fn site_plan(edit page: Page, game: Game) {
  page.say(calendar(game.dig))
  page.space()
  for floor in Floor.all {
    state = progress(game.dig, floor).pad_end(22)
    page.row("  {floor.number()}  {floor.title.pad_end(26)}{state}{unfinished(game, floor)}")
  }
}

// The player's letters for the gap, in pencil or in print, unless a fragment has contradicted them.
fn my_letters(game: Game, id: GapId, gap: Gap) -> Text? {
  if game.drafts.get(id) is some(draft) { return draft.restoration.letters }
  word = (try game.journal.article(:player, id)).restoration.word()
  copy try gap.missing_from(word)
}

fn word_text(game: Game, word: Word) -> Text {
  // Whatever has been guessed, only the letters that survive in this word stand outside brackets.
  claim if game.dig.evidence.surviving(word) is some(text) { result == text }
  claim if word is :damaged(id) and game.dig.evidence.open_gap(id) is some(gap) {
    result.starts_with(gap.head + "[") and result.ends_with("]" + gap.tail)
  }

  claim if word is :damaged(id) and game.drafts.get(id) is some(draft) {
    result == draft.restoration.text()
  }

  match word {
    :intact(text) => text
    :damaged(id) => match game.dig.evidence.damage_at(id).remains {
      :mended(text) => text
      :broken(gap) => gap.bracketed(my_letters(game, id, gap) else "..{id.label()}..")
    }
  }
}

fn framed(text: Str) -> Text {
  margin = " ".repeat((frame_columns - text.size) / 2)
  "  |{(margin + text).pad_end(frame_columns)}|"
}

fn draw_passage(edit page: Page, game: Game, passage: Passage, lines_above: Int) {
  rule = match passage.part {
    :panel => "~^".repeat(frame_columns / 2)
    :border => "-".repeat(frame_columns)
  }

  page.say(picture(passage.floor, passage.part))
  page.row("  +{rule}+")
  for at, line in passage.lines {
    id = LineId { floor: passage.floor, number: lines_above + at + 1 }
    page.row("{framed(line.map(word => word_text(game, word)).join(" "))} {id.label()}")
  }

  page.row("  +{rule}+")
}

fn gap_status(game: Game, id: GapId) -> Text {
  evidence = game.dig.evidence
  var notes = List<Text>()
  notes.push(
    if evidence.open_gap(id) is some(gap) { "{gap.space} stones wide." } else { "Mended." }
  )
  if game.drafts.get(id) is some(draft) {
    notes.push("In pencil: {draft.restoration.text()}{report.citing(draft.footnote)}")
  }

  for article in game.journal.articles {
    if article.id == id { notes.push(report.outcome(article, game.dig)) }
  }

  notes.join("\n")
}

pub fn draw_floor(edit page: Page, game: Game, floor: Floor) {
  evidence = game.dig.evidence
  page.say("Floor {floor.number()}: {floor.title}")
  var lines_drawn = 0
  for passage in evidence.passages {
    if passage.floor != floor { continue }
    draw_passage(edit page, game, passage, lines_drawn)
    lines_drawn += passage.lines.size
  }

  page.space()
  for id in evidence.gaps_on(floor) { page.item("  {id.label()}  ", gap_status(game, id)) }

  if not evidence.has(floor, :panel) {
    page.say("It's still under the soil.")
  } else if not evidence.has(floor, :border) {
    page.say(
      if game.dig.days_left == 0 {
        "The border is still buried, and this season has no days left to clear it."
      } else {
        "The border is still buried. Another 'brush {floor.number()}' would clear it."
      }
    )
  }
}

pub fn draw_gap(edit page: Page, game: Game, id: GapId, gap: Gap) {
  context = game.dig.evidence.context_of(id)
  page.say((context.before + [word_text(game, :damaged(id))] + context.after).join(" "))
  page.space()
  for row in closeup.rows(context.before, gap, context.after) { page.row("  {row}") }

  page.say(
    "Gap {id.label()} is {gap.space} stones wide, give or take one. Most letters need 4 stones, but"
      + " I needs 2, N needs 5, and M and W need 6."
  )
  for stroke in gap.strokes { page.say(talk.stroke_report(stroke)) }
}
