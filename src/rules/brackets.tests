// A restored letter is always in brackets. So every capital that a screen shows outside them has to
// survive in the very place that the screen says, whoever guessed what.
import ../evidence { Evidence, Word }
import ../floors { Floor, GapId }
import ../game { Game }
import ../moves { Move, Summer, lines_for, whole_game }
import ../playing { unwrapped }
import ../session { Session, game_of }

// The word as it lies in the floor, with [] where letters are lost.
fn as_laid(evidence: Evidence, word: Word) -> Text {
  match word {
    :intact(text) => text
    :damaged(id) => match evidence.damage[id].remains {
      :mended(text) => text
      :broken(gap) => "{gap.head}[]{gap.tail}"
    }
  }
}

fn lines_on(evidence: Evidence, floor: Floor) -> List<Text> {
  evidence.passages
    .filter(passage => passage.floor == floor)
    .flat_map(passage => passage.lines)
    .map(line => line.map(word => as_laid(evidence, word)).join(" "))
}

fn is_on(evidence: Evidence, floor: Floor, phrase: Str) -> Bool {
  lines_on(evidence, floor).any(line => " {line} ".contains(" {phrase} "))
}

fn with_empty_brackets(reply: Str) -> Text {
  var kept = "", is_inside = false
  for char in reply.chars {
    if char == ']' {
      expect is_inside
      is_inside = false
    }

    if not is_inside { kept.push_char(char) }
    if char == '[' { is_inside = true }
  }

  expect not is_inside
  kept
}

fn is_capital(byte: u8) -> Bool { byte is 'A'..='Z' }

// Checks the floor that's drawn or the line that heads a close-up, and returns the other rows.
fn without_drawings(line: Str, reply: Str, evidence: Evidence) -> Text {
  rows = reply.lines()
  if reply.starts_with("Floor ") {
    floor = Floor.all[(line.words().last()?.to_int() else panic("a floor was named")) - 1]
    drawn = rows.filter(row => row.starts_with("  |"))
    expect drawn.map(row => copy row.cut_last('|').0.trim_chars(frame)) == lines_on(evidence, floor)
    for at, row in drawn { expect row.cut_last('|').1 == " {floor.number()}.{at + 1}" }
    return rows.filter(row => not row.starts_with("  |")).join("\n")
  }

  if line.starts_with("study") and reply.contains("stones wide") {
    id = evidence.gap_ids().first_where(id => line.ends_with(id.label())) else panic("it's drawn")
    expect rows[0].words().has(as_laid(evidence, :damaged(id)))
    expect is_on(evidence, id.floor, rows[0])
    return rows[1..].join("\n")
  }

  reply
}

const frame = ascii_set(" |")

// Checks each phrase that's followed by a floor's number, and returns the other words.
fn without_parallels(text: Str, evidence: Evidence) -> List<Text> {
  var kept = List<Text>()
  words = text.words().list()
  for at, word in words {
    if word == "(floor" {
      start = (kept.find_last_where(earlier => not earlier.bytes.all(is_capital)) else -1) + 1
      floor = Floor.all[(words[at + 1][..1].to_int() else panic("a floor is cited")) - 1]
      expect is_on(evidence, floor, kept.split_off(start).join(" "))
    }

    kept.push(word)
  }

  kept
}

// The sentences in which a gap's surviving letters or a whole line are told, and the capitals that
// aren't lettering.
fn true_sentences(evidence: Evidence) -> List<Text> {
  var sentences: List<Text> = ["A SHORT HISTORY OF HALCYRA, FROM ITS FLOORS", "dedicated TO MY []"]
  for id, damage in evidence.damage {
    match damage.remains {
      :broken(gap) => sentences.push("{id.label()} A fragment with {gap.head}{gap.tail} on it")
      :mended(word) => {
        sentences.push("{id.label()} The last pieces turn up, and the word is {word}.")
        sentences.push("{word} {damage.question.meaning_of(word) else panic("it's a reading")}")
      }
    }
  }

  for floor in Floor.all {
    for at, line in lines_on(evidence, floor) {
      if not line.has('[') { sentences.push("line {floor.number()}.{at + 1}: {line}") }
    }
  }

  sentences
}

// `shapes` has each way in which a gap has lain, such as (1a, HE[]), since print keeps the old
// ones.
fn check_screen(line: Str, reply: Str, game: Game, shapes: Set<(GapId, Text)>) {
  evidence = game.dig.evidence
  var prose = unwrapped(without_drawings(line, with_empty_brackets(reply), evidence))
  for sentence in true_sentences(evidence) { prose = prose.replace(sentence, "") }
  words = without_parallels(prose, evidence)
  expect words.filter(word => not word.has('[') and word.bytes.count(is_capital) > 1) == []

  named = "{line} {reply}"
  for word in words.filter(word => word.has('[')) {
    expect shapes.any(((id, shape)) => {
      shape == word.trim_chars(punctuation) and named.contains(id.label())
    })
  }
}

const punctuation = ascii_set("\".,:")

fn every_screen(evidence: Evidence) -> List<Text> {
  var lines: List<Text> = ["map", "journal"]
  for passage in evidence.passages { lines.push_unique("look {passage.floor.number()}") }
  for id in evidence.gap_ids() {
    for verb in ["study", "ask", "clue"] { lines.push("{verb} {id.label()}") }
  }

  lines
}

type Reader { session: Session, shapes: Set<(GapId, Text)> = Set() }

fn Reader.read_replies(edit self, lines: [Text]) {
  for line in lines {
    reply = @session.respond(line)
    evidence = game_of(@session).dig.evidence
    for id, _ in evidence.damage { @shapes.add((id, as_laid(evidence, :damaged(id)))) }
    check_screen(line, reply, game_of(@session), @shapes)
  }
}

fn Reader.make_move(edit self, move: Move) {
  if move is :end_season { @read_replies(every_screen(game_of(@session).dig.evidence)) }
  @read_replies(lines_for(@session, move))
}

test "what a screen shows outside brackets survives in that very place" (
  seed: Int,
  summers: [Summer; 3],
) {
  var reader = Reader { session: Session(seed) }
  for move in whole_game(summers) { reader.make_move(move) }
  expect reader.session.is_over
}

// A whole game digs in every season, and these needn't.
test "what a screen shows outside brackets survives there, even if seasons go undug" (
  seed: Int,
  moves: List<Move>,
) {
  var reader = Reader { session: Session(seed) }
  for move in [Move.brush(0)] + moves + [Move.end_season, :end_season, :end_season] {
    if not reader.session.is_over { reader.make_move(move) }
  }
}

// PIRATES survives on floor 2's border, and MINERS on floor 3. FISHERS is the player's own.
test "a guess stays in brackets from pencil to erratum, even if it survives on another floor" {
  word = each("pirates", "miners", "fishers", "priests")
  var reader = Reader { session: Session(7) }
  reader.read_replies(["brush 1", "brush 2", "brush 2", "brush 3", "1b {word}"])
  reader.read_replies([each("publish 1b", "look 1")])
  while not reader.session.is_over { reader.make_move(:end_season) }
}
