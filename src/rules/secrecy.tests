// Until a gap is mended, nothing tells the player whether their footnote is its clue. So two games
// that differ only in that footnote have to read the same, apart from its number. Asking for
// a clue mustn't change how a game reads, either.
import ../buried
import ../floors { GapId, LineId }
import ../moves { Move, Spot, Summer, lines_for, whole_game }
import ../playing { play_on }
import ../questions { Choice, Question }
import ../session { Session, game_of }

// A game in the given season, with its three panels clear, and the borders that have clues.
fn dug_for_clues(seed: Int, season: Int) -> Session {
  var session = Session(seed)
  _ = play_on(edit session, "<to season {season}>")
  for floor in [[1, 1, 2, 3, 3], [4, 4, 5, 5, 6], [7, 8, 8, 9, 9]][season - 1] {
    _ = session.respond("brush {floor}")
  }

  session
}

type Twins { right: Session, wrong: Session, id: GapId, clue: LineId, other: LineId }

// Returns false once the gap is mended.
fn Twins.compare(edit self, line: Str) -> Bool {
  (right, wrong) = (@right.respond(line), @wrong.respond(line))
  if game_of(@right).dig.evidence.open_gap(@id) is none { return false }
  expect @unnumbered(right) == @unnumbered(wrong)

  // Naming the clue would read the same in both games, and still tell each player how they did.
  if line == "clue {@id.label()}" and @has_footnote() { expect right == "It's too soon for that." }
  true
}

fn Twins.has_footnote(self) -> Bool {
  game = game_of(@right)
  game.drafts.get(@id)?.footnote is not none
    or game.journal.article(:player, @id)?.footnote is not none
}

fn Twins.unnumbered(self, reply: Str) -> Text {
  var text = copy reply
  for lead in ["citing", "Footnote"] {
    text = text.replace("{lead} {@clue.label()}", "{lead} {@other.label()}")
  }

  text
}

test "citing the clue and citing another line read the same until the gap is mended" (
  seed: Int,
  spot: Spot,
  choice: Choice,
  is_printed: Bool,
  moves: List<Move>,
) {
  (question, clue) =
    Question.all.filter_map(question => (question, try buried.clue_line(question)))[spot % 9]
  session = dug_for_clues(seed, clue.floor.season)
  evidence = game_of(session).dig.evidence
  id = evidence.gap_ids().first_where(id => evidence.damage_at(id).question == question)
    else panic("a clue lies in the trenches of its gap's season")

  // None of these has a gap, a clue or any reading of a gap that has one.
  other = [
    LineId { floor: :court, number: 2 },
    LineId { floor: :lighthouse, number: 4 },
    LineId { floor: :quay, number: 5 },
  ][clue.floor.season - 1]
  var twins = Twins { right: session, wrong: session, id, clue, other }

  // The stroke may rule out the chosen reading, and then the true one stays in pencil.
  for word in [buried.true_word(seed, question), question.reading(choice).word] {
    _ = twins.compare("{id.label()} {word}")
  }

  right = twins.right.respond("cite {id.label()} {clue.label()}")
  wrong = twins.wrong.respond("cite {id.label()} {other.label()}")
  expect right.contains("has a footnote") and right.cut('\n').1 == wrong.cut('\n').1
  if is_printed { _ = twins.compare("publish {id.label()}") }

  screens: List<Text> = [
    "look {id.floor.number()}",
    "study {id.label()}",
    "ask {id.label()}",
    "clue {id.label()}",
    "journal",
    "map",
  ]
  for move in moves + [Move.end_season, :end_season] {
    for line in screens + lines_for(twins.right, move) {
      if not twins.compare(line) { return }
    }
  }
}

test "a game reads the same, however often the player asks for clues" (
  seed: Int,
  summers: [Summer; 3],
) {
  var asker = Session(seed), quiet = Session(seed)
  for move in whole_game(summers) {
    for id in game_of(asker).dig.evidence.gap_ids() { _ = asker.respond("clue {id.label()}") }
    for line in lines_for(quiet, move) { expect asker.respond(line) == quiet.respond(line) }
  }
}
