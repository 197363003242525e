// Keeps the score as a player could, by noting each reading when the game announces that it's in
// print, and checks the journal and the ending against those notes.
import ./buried
import ./evidence { Evidence }
import ./floors { GapId }
import ./session { Move, Session, Summer, game_of, lines_for, unwrapped, whole_game }

// `printed` is as it was announced, such as HE[CATE].
data Note { is_mine: Bool, id: GapId, printed: Text }

fn Note.word(self) -> Text { @printed.replace("[", "").replace("]", "") }

fn Note.stake(self) -> Int { @printed.cut(']').0.size - @printed.cut('[').0.size - 1 }

// 1 if it's confirmed, -1 if it's contradicted, and 0 if it's too soon to say.
fn Note.fate(self, evidence: Evidence) -> Int {
  match evidence.damage[@id].remains {
    :mended(found) => if found == @word() { 1 } else { -1 }
    :broken(gap) => if @word().starts_with(gap.head) and @word().ends_with(gap.tail) {
      0
    } else {
      -1
    }
  }
}

fn Note.entry(self, evidence: Evidence) -> Text {
  fate = match @fate(evidence) {
    1 => "is confirmed, +{@stake()}"
    0 => "stands so far, with {@stake()} at stake"
    else => "is an embarrassment, -{@stake()}"
  }

  "{@id.label()} {if @is_mine { "You" } else { "Dr. Quarrie" }}: {@printed} {fate}."
}

fn announced(reply: Str, evidence: Evidence) -> List<Note> {
  is_mine = not reply.contains("catches the last post")
  words = reply.cut_text("Winter.").0.words().list()
  if is_mine and not reply.contains("goes to the printer") { return [] }

  var notes = List<Note>(), printed = ""
  for word in words {
    if word.has('[') { printed = word }
    if evidence.gap_ids().first_where(id => word.starts_with(id.label())) is some(id) {
      notes.push(Note { is_mine, id, printed })
    }
  }

  if is_mine {
    for note in notes {
      expect reply.contains("{note.id.label()}, with {note.stake()} points")
    }
  }

  notes
}

fn standing(notes: [Note], is_mine: Bool, evidence: Evidence) -> Text {
  own = notes.filter(note => note.is_mine == is_mine)
  earned = own.sum(note => note.fate(evidence) * note.stake())
  pending = own.filter(note => note.fate(evidence) == 0).sum(note => note.stake())
  if pending == 0 { "{earned}" } else { "{earned} ({pending} at stake)" }
}

fn journal_page(notes: [Note], evidence: Evidence) -> Text {
  entries = notes.sorted_by(note => note.id.label()).map(note => note.entry(evidence))
  contents = if notes.is_empty() { "Nothing has been published yet." } else { entries.join(" ") }
  "Proceedings of the Halcyra Antiquarian Society {contents}"
    + " Reputations: you {standing(notes, true, evidence)},"
    + " Dr. Quarrie {standing(notes, false, evidence)}."
}

// This goes by the words that were really there, and not by what the fragments are said to spell.
fn check_ending(reply: Str, notes: [Note], seed: Int, evidence: Evidence) {
  var mine = 0, hers = 0
  for note in notes {
    is_right = note.word() == buried.true_word(seed, evidence.damage[note.id].question)
    points = if is_right { note.stake() } else { -note.stake() }
    if note.is_mine {
      mine += points
      expect reply.contains("you printed {note.printed} for {note.id.label()}") == not is_right
    } else {
      hers += points
    }
  }

  has_printed = notes.any(note => note.is_mine)
  expect reply.count("Erratum") == notes.count(note => note.is_mine and note.fate(evidence) < 0)
  expect reply.contains("Reputations: you {mine}, Dr. Quarrie {hers}.")
  expect reply.contains("never once wrong in print") == not has_printed
  expect reply.contains("I seldom heard why") == (has_printed and mine > hers)
  expect reply.contains("A dead heat") == (has_printed and mine == hers)
  expect reply.contains("holding the ruler") == (has_printed and mine < hers)
}

// Returns the last reply.
fn keep_score(seed: Int, moves: [Move]) -> Text {
  var session = Session(seed), notes = List<Note>(), reply = ""
  for move in moves {
    for line in lines_for(session, move) {
      reply = unwrapped(session.respond(line))
      notes.extend(announced(reply, game_of(session).dig.evidence))
    }

    expect unwrapped(session.respond("journal"))
      == journal_page(notes, game_of(session).dig.evidence)
  }

  check_ending(reply, notes, seed, game_of(session).dig.evidence)
  reply
}

test "the journal and the ending score each reading as it was announced" (
  seed: Int,
  summers: [Summer; 3],
) {
  _ = keep_score(seed, whole_game(summers))
}

// In town 7 she prints [HECATE] and [LOT] in the first winter, and PR[IESTS] and [SILV]ER in the
// next.
test "printing just what she does is a dead heat" {
  summer: List<Move> = [
    :brush(0),
    :brush(1),
    :guess(0, :hers(2)),
    :guess(3, :hers(2)),
    :publish_all,
  ]
  next_summer: List<Move> = [:guess(1, :hers(2)), :guess(2, :hers(2)), :publish_all]
  ending = keep_score(7, summer + [Move.winter] + next_summer + [Move.winter, :winter])
  expect ending.contains("Reputations: you 18, Dr. Quarrie 18. \"A dead heat,\"")
}
