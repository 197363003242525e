// How the tests play a game.
//
// A script is the lines that the player types, parted by commas, as in "brush 1, 1a hermes". Since
// a `winter` may only draw a warning, a script that isn't about the warnings has one of these:
//
//   <end season>   ends this season, with as many `winter`s as that takes
//   <to season 3>  ends each season before that one
import ./dig { days_per_season }
import ./floors { seasons }
import ./session { Session, game_of }

// Plays the script in a new game, and returns the last reply as it's printed.
//
// In town 7 the words are HECATE at 1a, PRIESTS at 1b, SILVER at 2a, PEOPLE at 3a, WRECK at 4a,
// DEATH at 6a, and LOT at 2b and 3b.
pub fn play(script: Str, town: Int = 7) -> Text {
  var session = Session(town)
  play_on(edit session, script)
}

pub fn play_on(edit session: Session, script: Str) -> Text {
  var reply = ""
  for step in script.split(',').map(step => step.trim()) {
    if step == "<end season>" {
      reply = end_season(edit session)
    } else if step.strip_prefix("<to season ")?.strip_suffix(">")?.to_int() is some(season) {
      expect game_of(session).dig.season <= season
      while game_of(session).dig.season < season { reply = end_season(edit session) }
    } else {
      expect not step.starts_with("<")
      reply = session.respond(step)
    }
  }

  reply
}

// Returns the winter's report.
pub fn end_season(edit session: Session) -> Text {
  before = game_of(session).dig.season
  var reply = ""
  for line in lines_to_end_season(session) { reply = session.respond(line) }
  expect if before < seasons { game_of(session).dig.season == before + 1 } else { session.is_over }
  reply
}

pub fn lines_to_end_season(session: Session) -> List<Text> {
  game = game_of(session)
  if game.drafts.is_empty() and game.dig.days_left < days_per_season { return ["winter"] }

  // If the last reply was already a warning, the first `winter` would end the season and the second
  // would fall in the next. Any other line in between prevents that, and `map` changes nothing.
  ["map", "winter", "winter"]
}

// The reply as one line, so that it doesn't matter where a sentence was wrapped.
pub fn unwrapped(reply: Str) -> Text { reply.words().list().join(" ") }

// What a floor's drawing has beside a number such as 1.2, or none if no such line is drawn.
pub fn drawn_line(take session: Session, number: Str) -> Text? {
  (floor, _) = number.cut('.')
  drawing = session.respond("look {floor}")
  for row in drawing.lines() {
    if row.strip_prefix("  |")?.strip_suffix("| {number}") is some(words) { return words.trim() }
  }

  none
}
