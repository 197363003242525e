// No guess sways Dr. Quarrie, and what she says of one is true. Unlike argument.tests, these need
// no model of how she reasons.
import ../journal { Article }
import ../moves { Move, Spot, after_moves, make_move, pick_gap }
import ../playing { unwrapped }
import ../questions { Question }
import ../session { Session, game_of }

fn her_articles(session: Session) -> List<Article> {
  game_of(session).journal.articles.filter(article => article.author == :colleague)
}

test "she says and prints the same, whatever the player has guessed or cited" (
  seed: Int,
  moves: List<Move>,
) {
  var guesser = Session(seed), digger = Session(seed)
  for move in [Move.brush(1), :brush(2)] + moves + [Move.end_season] {
    if guesser.is_over { break }
    _ = make_move(edit guesser, move)
    if move is :brush(_) | :end_season { _ = make_move(edit digger, move) }

    expect her_articles(guesser) == her_articles(digger)
  }

  for id in game_of(guesser).dig.evidence.gap_ids() {
    expect guesser.respond("ask {id.label()}") == digger.respond("ask {id.label()}")
  }
}

// The words that a player is likeliest to try: those on the floors, and her readings of any gap.
fn likely_words(on_floors: [Text]) -> Set<Text> {
  Set.of(
    on_floors + Question.all.flat_map(question => question.readings()).map(known => known.word)
  )
}

test "what she says of an accepted word is true of the floors and of her files" (
  seed: Int,
  moves: List<Move>,
  spot: Spot,
) {
  var session = after_moves(seed, [Move.brush(0), :brush(2)] + moves)
  id = pick_gap(game_of(session).dig.evidence, spot) else panic("two floors have been brushed")
  question = game_of(session).dig.evidence.damage_at(id).question
  on_floors = game_of(session).dig.evidence.sightings().map(sighting => sighting.word)
  for word in likely_words(on_floors) {
    reply = unwrapped(session.respond("{id.label()} {word}"))
    if not reply.contains("is pencilled in") { continue }
    pencilled =
      (game_of(session).drafts.get(id) else panic("she said that it's pencilled in")).word()
    has_parallel = on_floors.has(pencilled)
    is_hers = question.readings().any(reading => reading.word == pencilled)

    // She can't tell what kind of word it is, so she mustn't bring up the kind that's wanted.
    expect not reply.contains(question.sought)
    expect reply.contains("original") == (not is_hers and not has_parallel)
    expect reply.contains("It has a parallel, I grant you.") == (not is_hers and has_parallel)
    expect reply.count("She has no history on file for this word.") == if is_hers { 0 } else { 1 }
  }
}
