// What Dr. Quarrie says and prints, against a plain model of the rules in README.md and NOTES.md.
// The model reads a dig of its own, in which nobody has ever guessed anything.
import ../dig { Dig }
import ../evidence { Evidence, Word }
import ../floors { Floor, GapId }
import ../gap { Gap }
import ../moves { Move, Summer, make_move, whole_game }
import ../playing { unwrapped }
import ../questions { Question }
import ../session { Session, game_of }

// A word that still lacks a letter is none.
fn legible(evidence: Evidence, line: [Word]) -> List<Text?> {
  line.map(word => match word {
    :intact(text) => some(text)
    :damaged(id) => if evidence.damage[id].remains is :mended(text) { some(text) } else { none }
  })
}

data Place { floor: Floor, line: List<Text?>, at: Int }

// Counts the words that are the same beside both places, going one way from each.
fn Place.words_shared(self, other: Place, step: Int) -> Int {
  var shared = 0
  loop {
    distance = step * (shared + 1)
    some(some(word)) = @line.get(@at + distance) else return shared
    some(some(other_word)) = other.line.get(other.at + distance) else return shared
    if word != other_word { return shared }
    shared += 1
  }
}

data Mention { word: Text, points: Int, quoted: Text }

// Sets each whole word on the floors beside the gap.
fn mentions(evidence: Evidence, id: GapId) -> List<Mention> {
  var places = List<Place>(), holes = List<Place>()
  for passage in evidence.passages {
    for words in passage.lines {
      line = legible(evidence, words)
      for at, word in words {
        place = Place { floor: passage.floor, line, at }
        if word == :damaged(id) { holes.push(place) } else { places.push(place) }
      }
    }
  }

  places.filter_map(place => {
    word = try place.line[place.at]
    (left, right) = (place.words_shared(holes[0], -1), place.words_shared(holes[0], 1))
    phrase = place.line[place.at - left..place.at + right + 1].filter_map(text => text).join(" ")
    Mention { word, points: 1 + left + right, quoted: "{phrase} (floor {place.floor.number()})" }
  })
}

type Problem { question: Question, gap: Gap, mentions: List<Mention> }

fn problem_at(evidence: Evidence, id: GapId) -> Problem? {
  :broken(gap) = evidence.damage[id].remains else return none
  Problem { question: evidence.damage[id].question, gap, mentions: mentions(evidence, id) }
}

fn Problem.points(self, word: Str) -> Int {
  @mentions.sum(mention => if mention.word == word { mention.points } else { 0 })
}

fn Problem.written(self, word: Str) -> Text {
  "{@gap.head}[{word[@gap.head.size..word.size - @gap.tail.size]}]{@gap.tail}"
}

// Her readings that fit, best first. Equals stay in the order of her file.
fn Problem.ranking(self) -> List<Text> {
  var left = @question.readings().map(known => known.word), ranked = List<Text>()
  left.retain(word => @gap.fit(word) is not none)
  while left.map(word => @points(word)).max() is some(most) {
    ranked.extend(left.filter(word => @points(word) == most))
    left.retain(word => @points(word) < most)
  }

  ranked
}

fn Problem.choice(self) -> Text? {
  ranked = @ranking()
  if ranked.count(word => @points(word) == @points(ranked[0])) == 1 { ranked[0] } else { none }
}

fn Problem.entry(self, whose: Str, word: Str) -> Text {
  cited = @mentions.filter(mention => mention.word == word).map(mention => mention.quoted)
  support = if cited.is_empty() {
    "No parallel on any floor so far"
  } else {
    "Compare {cited.join(", ")}"
  }

  known = @question.readings().first_where(reading => reading.word == word)
  history = known.map(reading => "If so: {reading.meaning}")
  "{whose} {@written(word)} {support}. {history else "She has no history on file for this word."}"
}

fn Problem.remark(self, word: Str, best: Str) -> Text {
  (mine, hers, rival) = (@points(word), @points(best), @written(best))
  if not @ranking().any(known => known == word) {
    opening = if mine > 0 { "It has a parallel, I grant you" } else { "It's certainly original" }
    return "{opening}. I should sooner print {rival}."
  }

  if hers > mine {
    return "The parallels favor {rival}. You may have your reasons"
  }

  if hers < mine { "The parallels are on your side." } else { "On the wording, {rival} is every" }
}

// From the player's word to the start of her closing remark.
fn Problem.review(self, word: Str) -> Text {
  rivals = @ranking().filter(rival => rival != word)
  entries = [@entry("Yours", word)] + rivals.map(rival => @entry("Rival", rival))
  remark = if rivals.is_empty() { "I've tried to find a rival" } else { @remark(word, rivals[0]) }
  "{entries.join(" ")} \"{remark}"
}

fn Problem.advice(self) -> Text {
  word = @choice()
    else return "\"I shan't commit myself. One might try {@written(@ranking()[0])}, if one liked risk.\""

  "\"As things stand, I would print {@written(word)}.\" {@entry("Hers", word)}"
}

type Model { dig: Dig, has_printed: Set<GapId> = Set() }

// Returns her articles, as she announces them.
fn Model.winter(edit self) -> List<Text> {
  var articles = List<Text>()
  for id in @dig.evidence.gap_ids() {
    problem = problem_at(@dig.evidence, id) else continue
    word = problem.choice() else continue
    if not @has_printed.has(id) { articles.push("{problem.written(word)} for {id.label()}") }
    @has_printed.add(id)
  }

  _ = @dig.winter()
  articles
}

// Asks about each gap and proposes every kind of word for it, in a game that's then thrown away.
// The last proposal for each gap stays in pencil while she considers the next.
fn consult(take session: Session, evidence: Evidence) {
  for id in evidence.gap_ids() {
    problem = problem_at(evidence, id) else continue
    advice = unwrapped(session.respond("ask {id.label()}"))
    expect advice.ends_with(problem.advice())
    stock = problem.mentions.filter(mention => mention.points >= 3)
    expect advice.split_text(" * ").list()[1..].map(item => copy item.cut(':').0)
      == stock.map(mention => mention.quoted)

    if game_of(session).journal.article(:player, id) is not none { continue }
    hers = problem.ranking()
    own = "{hers[0][..1]}Z{hers[0][2..]}"
    for word in Set.of([own] + problem.mentions.map(mention => mention.word) + hers) {
      if problem.gap.fit(word) is none { continue }
      expect unwrapped(session.respond("{id.label()} {word}")).contains(problem.review(word))
    }
  }
}

fn play_beside_model(seed: Int, moves: [Move]) {
  var session = Session(seed), model = Model { dig: Dig(seed) }
  for move in moves {
    if move is :end_season { consult(session, model.dig.evidence) }
    reply = unwrapped(make_move(edit session, move))

    if move is :brush(spot) {
      model.dig.brush(Floor.all[spot % (3 * model.dig.season)]) catch _ { continue }
    } else if move is :end_season {
      articles = model.winter()
      post = "Dr. Quarrie catches the last post, and publishes {articles.join(", ")}. Winter."
      expect reply.starts_with(if articles.is_empty() { "Winter." } else { post })
    }
  }
}

test "she cites, ranks, remarks and prints as the model does, whatever anyone has guessed" (
  seed: Int,
  summers: [Summer; 3],
) {
  play_beside_model(seed, whole_game(summers))
}

// With every panel clear, the same word is lost in several places, and guessed in each.
test "she agrees with the model on a site that's been dug as far as it can be" {
  var moves = List<Move>()
  for earlier in 0..3 {
    for floor in [0, 1, 2, 1, 2] { moves.push(:brush(3 * earlier + floor)) }
    for spot in [1, 3, 5] {
      moves.push(:guess_and_publish(6 * earlier + spot, :hers(spot / 2)))
    }

    moves.push(:end_season)
  }

  play_beside_model(each(0..12), moves)
}
