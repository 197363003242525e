// Draws the site and its floors.
import ./dig { Dig }
import ./evidence { Evidence, Passage, Word }
import ./floors { Floor, picture, seasons }
import ./page { Page }

const frame_columns = 60

pub fn calendar(dig: Dig) -> Text {
  "Season {dig.season} of {seasons}, with {dig.days_left.with_noun("day", "days")} of digging left."
}

fn progress(dig: Dig, floor: Floor) -> Text {
  if floor.season > dig.season { return "opens in season {floor.season}" }
  if dig.evidence.has(floor, :border) { return "clear" }
  if dig.evidence.has(floor, :panel) { "border still buried" } else { "buried" }
}

pub fn site_plan(edit page: Page, dig: Dig) {
  page.say(calendar(dig))
  page.space()
  for floor in Floor.all {
    page.row("  {floor.number()}  {floor.title.pad_end(26)}{progress(dig, floor)}")
  }
}

fn word_text(evidence: Evidence, word: Word) -> Text {
  match word {
    :intact(text) => text
    :damaged(id) => match evidence.damage_at(id).remains {
      :mended(text) => text
      :broken(gap) => gap.bracketed("..{id.label()}..")
    }
  }
}

fn framed(text: Str) -> Text {
  margin = " ".repeat((frame_columns - text.size) / 2)
  "  |{(margin + text).pad_end(frame_columns)}|"
}

fn draw_passage(edit page: Page, evidence: Evidence, passage: Passage) {
  rule = match passage.part {
    :panel => "~^".repeat(frame_columns / 2)
    :border => "-".repeat(frame_columns)
  }

  page.say(picture(passage.floor, passage.part))
  page.row("  +{rule}+")
  for line in passage.lines {
    page.row(framed(line.map(word => word_text(evidence, word)).join(" ")))
  }

  page.row("  +{rule}+")
}

pub fn draw_floor(edit page: Page, evidence: Evidence, floor: Floor) {
  page.say("Floor {floor.number()}: {floor.title}")
  for passage in evidence.passages {
    if passage.floor == floor { draw_passage(edit page, evidence, passage) }
  }

  if not evidence.has(floor, :panel) {
    page.say("It's still under the soil.")
  } else if not evidence.has(floor, :border) {
    page.say("The border is still buried. Another 'brush {floor.number()}' would clear it.")
  }
}
