// Keeps the score as a player could, by noting each reading when the game announces that it's in
// print, and checks the journal, the clues and the ending against those notes.
import ../buried
import ../evidence { Evidence }
import ../floors { GapId }
import ../moves { Footnote, Move, Summer, lines_for, whole_game }
import ../playing { drawn_line, end_season, unwrapped }
import ../session { Session, game_of }

// `printed` is as it was announced, such as HE[CATE], and so is `footnote`, such as 1.5.
data Note { is_mine: Bool, id: GapId, printed: Text, footnote: Text? }

// These were read off the floors. They're written by hand, so that they check the game's own.
table KnownClue | gap: Str | floor: Int | line: Int {
  founders      | "1b"     | 1          | 5
  trade         | "2a"     | 3          | 2
  ruler         | "3a"     | 3          | 4
  lamp          | "4a"     | 4          | 5
  longing       | "5b"     | 5          | 4
  islands       | "6a"     | 4          | 3
  rite          | "7a"     | 8          | 3
  office        | "8a"     | 8          | 5
  ending        | "9a"     | 9          | 4
}

fn KnownClue.number(self) -> Text { "{@floor}.{@line}" }

fn known_clue(id: GapId) -> KnownClue? { KnownClue.all.first_where(clue => clue.gap == id.label()) }

fn Note.cites_clue(self) -> Bool { known_clue(@id) is some(clue) and @footnote == clue.number() }

fn Note.total_stake(self) -> Int {
  if @footnote is none { @stake() } else { @stake() + @stake() }
}

type Fate = confirmed | undecided | contradicted

fn Note.points(self, fate: Fate) -> Int {
  match fate {
    // A footnote that isn't the clue loses as much as its word wins.
    :confirmed => if @footnote is none or @cites_clue() { @total_stake() } else { 0 }
    :undecided => 0
    :contradicted => -@total_stake()
  }
}

fn Note.word(self) -> Text { @printed.replace("[", "").replace("]", "") }

fn Note.stake(self) -> Int { @printed.cut(']').0.size - @printed.cut('[').0.size - 1 }

fn Note.fate(self, evidence: Evidence) -> Fate {
  match evidence.damage[@id].remains {
    :mended(found) => if found == @word() { :confirmed } else { :contradicted }
    :broken(gap) => if @word().starts_with(gap.head) and @word().ends_with(gap.tail) {
      :undecided
    } else {
      :contradicted
    }
  }
}

fn Note.entry(self, evidence: Evidence) -> Text {
  fate = match @fate(evidence) {
    :confirmed => "is confirmed, +{@stake()}"
    :undecided => "stands so far, with {@stake()} at stake"
    :contradicted => "is an embarrassment, -{@stake()}"
  }

  word = "{if @is_mine { "You" } else { "Dr. Quarrie" }}: {@printed} {fate}."
  line = @footnote else return word
  footnote_fate = match @fate(evidence) {
    :confirmed => if @cites_clue() {
      "is upheld, +{@stake()}"
    } else {
      "is beside the point, -{@stake()}"
    }
    :undecided => "waits, with {@stake()} at stake"
    :contradicted => "falls with the word, -{@stake()}"
  }

  "{word} Footnote {line} {footnote_fate}."
}

fn announced(reply: Str, evidence: Evidence) -> List<Note> {
  is_mine = not reply.contains("catches the last post")
  words = reply.cut_text("Winter.").0.words().list()
  if is_mine and not reply.contains("goes to the printer") { return [] }

  var notes = List<Note>(), printed = ""
  for at, word in words {
    if word.has('[') { printed = word }
    if evidence.gap_ids().first_where(id => word.starts_with(id.label())) is some(id) {
      footnote: Text? = if words.get(at + 1) == "citing" { words[at + 2][..3] } else { none }
      notes.push(Note { is_mine, id, printed, footnote })
    }
  }

  if is_mine {
    for note in notes {
      citing = note.footnote.map(line => ", citing {line}") else ""
      expect reply.contains("{note.id.label()}{citing}, with {note.total_stake()} points")
    }
  }

  notes
}

fn score(notes: [Note], is_mine: Bool, evidence: Evidence) -> Text {
  own = notes.filter(note => note.is_mine == is_mine)
  earned = own.sum(note => note.points(note.fate(evidence)))
  pending = own.filter(note => note.fate(evidence) == :undecided).sum(note => note.total_stake())
  if pending == 0 { "{earned}" } else { "{earned} ({pending} at stake)" }
}

fn journal_page(notes: [Note], evidence: Evidence) -> Text {
  entries =
    notes.sorted_by(note => note.id.label()).map(note => "{note.id.label()} {note.entry(evidence)}")
  contents = if notes.is_empty() { "Nothing has been published yet." } else { entries.join(" ") }
  "Proceedings of the Halcyra Antiquarian Society {contents}"
    + " Reputations: you {score(notes, true, evidence)},"
    + " Dr. Quarrie {score(notes, false, evidence)}."
}

// This goes by the words that were really there, and not by what the fragments are said to spell.
fn check_ending(reply: Str, notes: [Note], seed: Int, evidence: Evidence) {
  var mine = 0, hers = 0, upheld = 0
  for note in notes {
    is_right = note.word() == buried.true_word(seed, evidence.damage[note.id].question)
    points = note.points(if is_right { :confirmed } else { :contradicted })
    if is_right and note.cites_clue() { upheld += 1 }
    if note.is_mine {
      mine += points
      expect reply.contains("you printed {note.printed} for {note.id.label()}") == not is_right
    } else {
      hers += points
    }
  }

  has_printed = notes.any(note => note.is_mine)
  expect reply.count("Erratum")
    == notes.count(note => note.is_mine and note.fate(evidence) == :contradicted)
  expect reply.contains("Reputations: you {mine}, Dr. Quarrie {hers}.")
  expect reply.contains("never once wrong in print") == not has_printed
  expect reply.contains("TO MY [FRIEND]") == (has_printed and mine > hers and upheld >= 5)
  expect reply.contains("I seldom heard why") == (has_printed and mine > hers and upheld < 5)
  expect reply.contains("A dead heat") == (has_printed and mine == hers)
  expect reply.contains("holding the ruler") == (has_printed and mine < hers)
}

// A winter tells the fate of each word that was standing, and the clue to each gap that it mends.
fn check_winter(reply: Str, notes: [Note], before: Evidence, evidence: Evidence) {
  news = notes.filter(note => note.fate(before) == :undecided)
  for note in news { expect reply.contains(note.entry(evidence)) }
  expect reply.count("Footnote") == news.count(note => note.footnote is not none)

  mended = evidence.gap_ids()
    .filter(id => before.open_gap(id) is not none and evidence.open_gap(id) is none)
  due = mended.filter_map(id => known_clue(id))
  expect reply.count("Its clue") == due.size
  for clue in due {
    floor_lines = evidence.passages.sum(passage => {
      if passage.floor.number() == clue.floor { passage.lines.size } else { 0 }
    })

    entry = reply.cut_text("{clue.gap} The last pieces").1?.cut_text("Its clue ").1
      else panic("it's told")
    is_buried = clue.line > floor_lines
    expect entry.starts_with(
      if is_buried { "is still under the soil." } else { "was line {clue.number()}: " }
    )
  }
}

// A line can be told only if it's drawn on its floor.
fn due_clue(session: Session, notes: [Note], id: GapId) -> Text {
  evidence = game_of(session).dig.evidence
  is_embarrassed_without_footnote = notes.any(note => {
    note.is_mine
      and note.id == id
      and note.fate(evidence) == :contradicted
      and note.footnote is none
  })

  if evidence.open_gap(id) is not none and not is_embarrassed_without_footnote {
    return "It's too soon for that."
  }

  clue = known_clue(id) else return "That gap has no clue."
  words = drawn_line(session, clue.number()) else return "Its clue is still under the soil."
  "Its clue was line {clue.number()}: {words}"
}

fn check_clues(take session: Session, notes: [Note]) {
  for id in game_of(session).dig.evidence.gap_ids() {
    due = due_clue(session, notes, id)
    expect session.respond("clue {id.label()}") == due
  }
}

// Returns the last reply.
fn keep_score(seed: Int, moves: [Move]) -> Text {
  var session = Session(seed), notes = List<Note>(), reply = ""
  for move in moves {
    before = game_of(session).dig.evidence
    for line in lines_for(session, move) {
      reply = unwrapped(session.respond(line))
      notes.extend(announced(reply, game_of(session).dig.evidence))
    }

    if move is :end_season {
      check_winter(reply, notes, before, game_of(session).dig.evidence)
    }

    check_clues(session, notes)
    expect unwrapped(session.respond("journal"))
      == journal_page(notes, game_of(session).dig.evidence)
  }

  check_ending(reply, notes, seed, game_of(session).dig.evidence)
  reply
}

test "the journal and the ending score each reading and footnote as it was announced" (
  seed: Int,
  summers: [Summer; 3],
) {
  _ = keep_score(seed, whole_game(summers))
}

// In town 7 she prints [HECATE] and [LOT] in the first winter, and PR[IESTS] and [SILV]ER in the
// next.
test "printing just what she does is a dead heat" {
  summer: List<Move> = [
    :brush(0),
    :brush(1),
    :guess(0, :hers(2)),
    :guess(3, :hers(2)),
    :publish_all,
  ]
  next_summer: List<Move> = [:guess(1, :hers(2)), :guess(2, :hers(2)), :publish_all]
  ending = keep_score(7, summer + [Move.end_season] + next_summer + [Move.end_season, :end_season])
  expect ending.contains("Reputations: you 18, Dr. Quarrie 18. \"A dead heat,\"")
}

// Generated games seldom print a true word with a footnote, so these try one on every gap.
test "the score is kept rightly with a footnote on every word" {
  (choice, footnote) = (each(0..3), each(Footnote.clue, :nearby(0, 1)))
  var moves = List<Move>()
  for earlier, floors in [[0, 0, 1, 2, 2], [3, 3, 4, 4, 5], [6, 7, 7, 8, 8]] {
    for floor in floors { moves.push(:brush(floor)) }
    for spot in 0..6 {
      moves.push(:guess_cite_and_publish(6 * earlier + spot, :hers(choice), footnote))
    }

    moves.push(:end_season)
  }

  _ = keep_score(each(0..4), moves)
}

test "each gap's clue is told when it's due, with a word but no footnote on every gap" {
  choice = each(0..3)
  var moves = List<Move>()
  for earlier in 0..3 {
    for floor in 0..3 { moves.push(:brush(3 * earlier + floor)) }
    if earlier > 0 { moves.push(:brush(3 * earlier - 3)) }
    for spot in 0..6 {
      moves.push(:guess_and_publish(6 * earlier + spot, :hers(choice)))
    }

    moves.push(:end_season)
  }

  _ = keep_score(each(0..4), moves)
}

test "a player who reads every clue rightly is never embarrassed, and beats her" (seed: Int) {
  var session = Session(seed), last_reply = ""
  for floors in [[1, 1, 2, 3, 3], [4, 4, 5, 5, 6], [7, 8, 8, 9, 9]] {
    for floor in floors { _ = session.respond("brush {floor}") }
    for id, damage in copy game_of(session).dig.evidence.damage {
      _ = session.respond("{id.label()} {buried.true_word(seed, damage.question)}")
      if buried.clue_line(damage.question) is some(clue) {
        _ = session.respond("cite {id.label()} {clue.label()}")
      }
    }

    expect session.respond("publish all").count("goes to the printer") == 6
    last_reply = end_season(edit session)
  }

  expect session.respond("journal").count("is upheld") == 9
  expect session.is_over and not last_reply.contains("Erratum") and last_reply.contains("[FRIEND]")
}
