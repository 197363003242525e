import ./buried
import ./gap { Gap }
import ./journal { Article }
import ./letters { width }
import ./moves { Move, Spot, Summer, after_moves, lines_for, make_move, pick_gap, whole_game }
import ./playing { end_season, unwrapped }
import ./questions { Question }

fn keep_those_letters(floor_reads: Str) -> Text {
  "\"The floor reads {floor_reads}. Keep those letters, and fill the gap.\" Refused."
}

// The rest of these tests play whole games of generated moves, and check the rules in NOTES.md.

pub fn game_of(session: Session) -> read Game { session.game }

fn Session.her_articles(self) -> List<Article> {
  @game.journal.articles.filter(article => article.author == :colleague)
}

test "she says and prints the same, whatever the player has guessed or cited" (
  seed: Int,
  moves: List<Move>,
) {
  var guesser = Session(seed), digger = Session(seed)
  for move in [Move.brush(1), :brush(2)] + moves + [Move.end_season] {
    if guesser.is_over { break }
    _ = make_move(edit guesser, move)
    if move is :brush(_) | :end_season { _ = make_move(edit digger, move) }

    expect guesser.her_articles() == digger.her_articles()
  }

  for id in guesser.game.dig.evidence.gap_ids() {
    expect guesser.respond("ask {id.label()}") == digger.respond("ask {id.label()}")
  }
}

test "a game reads the same, however often the player asks for clues" (
  seed: Int,
  summers: [Summer; 3],
) {
  var asker = Session(seed), quiet = Session(seed)
  for move in whole_game(summers) {
    for id in asker.game.dig.evidence.gap_ids() { _ = asker.respond("clue {id.label()}") }
    for line in lines_for(quiet, move) { expect asker.respond(line) == quiet.respond(line) }
  }
}

test "a player who reads every clue rightly is never embarrassed, and beats her" (seed: Int) {
  var session = Session(seed), last_reply = ""
  for floors in [[1, 1, 2, 3, 3], [4, 4, 5, 5, 6], [7, 8, 8, 9, 9]] {
    for floor in floors { _ = session.respond("brush {floor}") }
    for id, damage in copy session.game.dig.evidence.damage {
      _ = session.respond("{id.label()} {buried.true_word(seed, damage.question)}")
      if buried.clue_line(damage.question) is some(clue) {
        _ = session.respond("cite {id.label()} {clue.label()}")
      }
    }

    expect session.respond("publish all").count("goes to the printer") == 6
    last_reply = end_season(edit session)
  }

  expect session.respond("journal").count("is upheld") == 9
  expect session.is_over and not last_reply.contains("Erratum") and last_reply.contains("[FRIEND]")
}

// The words that a player is likeliest to try: those on the floors, and her readings of any gap.
fn likely_words(on_floors: [Text]) -> Set<Text> {
  Set.of(
    on_floors + Question.all.flat_map(question => question.readings()).map(known => known.word)
  )
}

test "what she says of an accepted word is true of the floors and of her files" (
  seed: Int,
  moves: List<Move>,
  spot: Spot,
) {
  var session = after_moves(seed, [Move.brush(0), :brush(2)] + moves)
  id = pick_gap(session.game.dig.evidence, spot) else panic("two floors have been brushed")
  question = session.game.dig.evidence.damage_at(id).question
  on_floors = session.game.dig.evidence.sightings().map(sighting => sighting.word)
  for word in likely_words(on_floors) {
    reply = unwrapped(session.respond("{id.label()} {word}"))
    if not reply.contains("is pencilled in") { continue }
    pencilled = (session.game.drafts.get(id) else panic("she said that it's pencilled in")).word()
    has_parallel = on_floors.has(pencilled)
    is_hers = question.readings().any(reading => reading.word == pencilled)

    // She can't tell what kind of word it is, so she mustn't bring up the kind that's wanted.
    expect not reply.contains(question.sought)
    expect reply.contains("original") == (not is_hers and not has_parallel)
    expect reply.contains("It has a parallel, I grant you.") == (not is_hers and has_parallel)
    expect reply.count("She has no history on file for this word.") == if is_hers { 0 } else { 1 }
  }
}

// Her readings all have the width, so only the stroke can refuse one in a fresh gap.
test "the letters that a close-up allows at one end are the ones that she accepts there" (
  seed: Int,
  spot: Spot,
) {
  floor = Floor.all[spot / 2]
  id = GapId { floor, letter: Char(u8('a' + spot % 2)) }
  var session =
    after_moves(seed, List.filled(floor.season - 1, Move.end_season) + [Move.brush(spot / 2)])
  closeup = unwrapped(session.respond("study {id.label()}"))
  allowed = closeup.cut_text(" lost letter ").1
  for reading in session.game.dig.evidence.damage_at(id).question.readings() {
    word = reading.word
    letter = if closeup.contains("the first lost") { word[0] } else { word[word.size - 1] }
    is_allowed = if allowed is some(listed) { listed.has(letter) } else { true }
    expect session.respond("{id.label()} {word}").contains("is pencilled in") == is_allowed
  }
}

fn fits(gap: Gap, lost: Str) -> Bool {
  _ = gap.restore(lost) catch _ { return false }
  true
}

// The rules for an entry, as NOTES.md gives them. Returns the letters that she should measure, or
// none if she should point to the surviving ones.
fn model_letters(gap: Gap, word: Str, has_letter_outside: Bool) -> Str? {
  agrees = word.starts_with(gap.head)
    and word.ends_with(gap.tail)
    and word.size > gap.head.size + gap.tail.size
  if not agrees {
    return if has_letter_outside or width(word) > gap.space + 1 { none } else { word }
  }

  middle = word[gap.head.size..word.size - gap.tail.size]
  if has_letter_outside or fits(gap, middle) or not fits(gap, word) { middle } else { word }
}

// Every beginning of each reading, both alone and between the gap's surviving letters.
fn attempts(question: Question, gap: Gap) -> List<Text> {
  var words = List<Text>()
  for reading in question.readings() {
    for size in 1..=reading.word.size {
      words.push(reading.word[..size])
      words.push(gap.head + reading.word[..size] + gap.tail)
    }
  }

  words
}

test "she answers the word that was typed, wherever its brackets are" (
  seed: Int,
  spot: Spot,
  skipped: Size,
  enclosed: Size,
) {
  var session = after_moves(seed, [:brush(0), :brush(1), :brush(2), :end_season, :brush(3)])
  id = pick_gap(session.game.dig.evidence, spot) else panic("four floors have been brushed")
  gap = session.game.gap_at(id)
  for word in attempts(session.game.dig.evidence.damage_at(id).question, gap) {
    from = skipped % (word.size + 1)
    to = from + enclosed % (word.size - from + 1)
    entries: List<(Text, Bool)> = [
      (word, false),
      ("[{word}]", false),
      ("{word[..from]}[{word[from..to]}]{word[to..]}", to - from < word.size),
    ]
    for (typed, has_letter_outside) in entries {
      var expected = session.game.drafts.get(id)?.word()
      reply = unwrapped(session.respond("{id.label()} {typed}"))
      if model_letters(gap, word, has_letter_outside) is some(lost) {
        expect reply.contains("\"{gap.head}[{lost}]{gap.tail} ")
        if fits(gap, lost) { expected = gap.head + lost + gap.tail }
      } else {
        expect reply == keep_those_letters("{gap.head}[...]{gap.tail}")
      }

      expect session.game.drafts.get(id)?.word() == expected
    }
  }
}
