// Generates games for the tests. A Move is something that a player might do next, and `lines_for`
// turns it into what they'd type in the game as it stands.
import ./buried
import ./evidence { Evidence }
import ./floors { GapId }
import ./playing { lines_to_end_season }
import ./questions { Choice }
import ./session { Session, game_of }

// Picks one of a few things, such as a floor or a gap. The site has 18 gaps.
pub type Spot = Int where 0 <= it < 18

// One of her readings, the same with one letter changed, or a word that's copied from a floor.
pub type Guess = hers(Choice) | own(Choice, Spot) | copied(Spot)

// The gap's clue if it has one, a line on a floor that's been brushed, or any line's number.
pub type Footnote = clue | nearby(Spot, Spot) | anywhere(Spot, Spot)

pub type Move =
  | brush(Spot)
  | guess(Spot, Guess)
  | guess_and_publish(Spot, Guess)
  | guess_and_cite(Spot, Guess, Footnote)
  | guess_cite_and_publish(Spot, Guess, Footnote)
  | cite(Spot, Footnote)
  | erase(Spot)
  | publish_all
  | end_season

// Returns one of the gaps that have been uncovered, so that few moves are wasted.
pub fn pick_gap(evidence: Evidence, spot: Spot) -> GapId? {
  ids = evidence.gap_ids()
  if ids.is_empty() { none } else { ids[spot % ids.size] }
}

fn word_for(evidence: Evidence, id: GapId, guess: Guess) -> Text {
  question = evidence.damage_at(id).question
  match guess {
    :hers(choice) => question.reading(choice).word
    :own(choice, spot) => {
      word = question.reading(choice).word
      at = (spot + 1) % word.size
      "{word[..at]}Z{word[at + 1..]}"
    }
    :copied(spot) => {
      words = evidence.sightings().map(sighting => sighting.word)
      fitting = words.filter(word => evidence.open_gap(id)?.fit(word) is not none)
      if fitting.is_empty() { words[spot % words.size] } else { fitting[spot % fitting.size] }
    }
  }
}

fn guessing(evidence: Evidence, spot: Spot, guess: Guess, then: Str) -> List<Text> {
  id = pick_gap(evidence, spot) else return []
  word = word_for(evidence, id, guess)
  ["{id.label()} {word}", "{then} {id.label()}", "look {id.floor.number()}", "journal"]
}

fn citing(evidence: Evidence, spot: Spot, footnote: Footnote) -> List<Text> {
  id = pick_gap(evidence, spot) else return []
  line = match footnote {
    :clue => buried.clue_line(evidence.damage_at(id).question)?.label() else "1.2"
    :nearby(which, number) =>
      "{evidence.passages[which % evidence.passages.size].floor.number()}.{1 + number % 6}"
    :anywhere(floor, number) => "{1 + floor % 9}.{1 + number % 9}"
  }

  ["cite {id.label()} {line}"]
}

pub fn lines_for(session: Session, move: Move) -> List<Text> {
  game = game_of(session)
  evidence = game.dig.evidence
  match move {
    :brush(spot) => ["brush {1 + spot % (3 * game.dig.season)}"]
    :guess(spot, guess) => guessing(evidence, spot, guess, "study")
    :guess_and_publish(spot, guess) => guessing(evidence, spot, guess, "publish")
    :guess_and_cite(spot, guess, footnote) =>
      guessing(evidence, spot, guess, "study") + citing(evidence, spot, footnote)
    :guess_cite_and_publish(spot, guess, footnote) => lines_for(
      session,
      :guess_and_cite(spot, guess, footnote),
    ) + guessing(evidence, spot, guess, "publish")
    :cite(spot, footnote) => citing(evidence, spot, footnote)
    :erase(spot) => if pick_gap(evidence, spot) is some(id) { ["erase {id.label()}"] } else { [] }
    :publish_all => ["publish all"]
    :end_season => lines_to_end_season(session)
  }
}

// Returns the last reply.
pub fn make_move(edit session: Session, move: Move) -> Text {
  var reply = ""
  for line in lines_for(session, move) { reply = session.respond(line) }
  reply
}

// A plain list of moves seldom gets far into the later trenches, so a summer begins in its own.
pub data Summer { brushed: [Spot; 3], moves: List<Move> }

pub fn whole_game(summers: [Summer; 3]) -> List<Move> {
  var moves = List<Move>()
  for earlier, summer in summers {
    for spot in summer.brushed { moves.push(:brush(3 * earlier + spot % 3)) }
    moves.extend(summer.moves.filter(move => move is not :end_season))
    moves.push(:end_season)
  }

  moves
}

pub fn after_moves(seed: Int, moves: [Move]) -> Session {
  var session = Session(seed)
  for move in moves {
    _ = make_move(edit session, move)
    if session.is_over { break }
  }

  session
}
