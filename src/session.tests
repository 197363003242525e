import ./buried
import ./gap { Gap }
import ./journal { Article }
import ./letters { width }
import ./moves { Move, Spot, Summer, after_moves, lines_for, make_move, pick_gap, whole_game }
import ./playing { end_season, unwrapped }
import ./questions { Question }

// Plays the lines, and returns the last reply as one line, so that it doesn't matter where a
// sentence was wrapped.
fn play(lines: [Str], town: Int = 1) -> Text {
  var session = Session(town), reply = ""
  for line in lines { reply = session.respond(line) }
  unwrapped(reply)
}

test "each example in the help is a command" {
  (example, purpose) = each(commands)
  expect play([each("help", "?")]).contains("{example} {purpose}")
  expect command.parse(example) succeeds
}

test "the welcome and the help tell of footnotes" {
  expect welcome(7).contains(
    "stopped to think what they say. When a line tells you more than it tells\nher, 'cite' it.\n"
  )
  expect play(["help"]).contains(each("Half the gaps", "as many points again", "five footnotes"))
}

test "the help lists clue" { expect play(["help"]).contains(" clue 1a ask which line") }

test "the line that's cited as an example is no gap's clue" {
  citations = (play(["help"]) + play(["cite"])).split_text("cite 1a ").list()[1..]
  expect citations.size == 2
  for clue in Question.all.filter_map(question => buried.clue_line(question)) {
    expect citations.all(rest => not rest.starts_with(clue.label()))
  }
}

test "an accepted word appears on the floor in brackets, until it's erased" {
  expect play(["brush 1", "1a hermes"]).contains("[HERMES] needs 26 stones, and the gap has 25.")
  expect play(["brush 1", "1a hermes", "look 1"]).contains("THANKS BE TO [HERMES]")
  expect play(["brush 1", "1a hermes", "erase 1a", "look 1"]).contains("THANKS BE TO [..1a..]")
  expect play(["brush 1", "erase 1a"]) == "Nothing is pencilled there."
}

test "a refused word is explained, and leaves no mark" {
  (typed, reason) = each(
    ("poseidon", "[POSEIDON] needs 31 stones"),
    ("zeus", "[ZEUS] needs 16 stones"),
    ("apollo", "a full upright"),
    ("h3rmes", "A to Z"),
  )
  expect play(["brush 1", "1a {typed}"]).contains(reason)
  expect play(["brush 1", "1a {typed}", "look 1"]) == play(["brush 1", "look 1"])
}

test "she says whether an accepted word is tight, loose or exact" {
  expect play(["brush 1", "1a hermes"]).contains("needs 26 stones, and the gap has 25. A squeeze")
  expect play(["brush 1", "1a hecate"]).contains("24 stones, and the gap has 25. A little loose")
  expect play(["brush 1", "1a nereus"]).contains("needs 25 stones, and the gap has 25. Exact")
}

test "a proposal is met with rivals, and with what each would mean" {
  reply = play(["brush 1", "1b slaves"])
  expect reply.contains("Yours [SLAVES] No parallel on any floor so far. If so: Runaways founded")
  expect reply.contains("Rival [PIRATES] No parallel on any floor so far. If so: Halcyra began")
  expect reply.contains("Rival [PRIESTS]") and reply.contains("every bit as good")
  expect play(["brush 1", "1b clouds"]).contains("She has no history on file for this word.")
}

test "a word that isn't one of her readings is granted its parallel" {
  var session = Session(7)
  for line in ["brush 1", "brush 3"] { _ = session.respond(line) }
  expect session.respond("1b miners") == """
    Dr. Quarrie kneels with her ruler. "[MINERS] needs 25 stones, and the gap
    has 25. Exact, and it suits the stroke."

      Yours  [MINERS]   Compare MINERS (floor 3).
                        She has no history on file for this word.

      Rival  [PIRATES]  No parallel on any floor so far.
                        If so: Halcyra began as a robbers' nest, and was still
                        proud of it.

      Rival  [PRIESTS]  No parallel on any floor so far.
                        If so: Halcyra was a shrine first, and the town grew up
                        to feed pilgrims.

    "It has a parallel, I grant you. I should sooner print [PIRATES]."

    [MINERS] is pencilled in. 'publish 1b' would put it in print.
    """
}

test "a word that isn't one of her readings, and has no parallel, is called original" {
  (typed, word, rival) =
    each(("1b fishers", "[FISHERS]", "[PIRATES]"), ("1a pontus", "[PONTUS]", "[NEREUS]"))
  reply = play(["brush 1", typed], town: 7)
  expect reply.contains(
    "Yours {word} No parallel on any floor so far. She has no history on file for this word. Rival"
  )
  expect reply.contains("\"It's certainly original. I should sooner print {rival}.\"")
}

test "she cites a parallel only once it's uncovered" {
  expect not play(["brush 1", "brush 2", "1b slaves"]).contains("floor 2")
  reply = play(["brush 1", "brush 2", "brush 2", "1b slaves"])
  expect reply.contains("Compare PIRATES (floor 2).")
    and reply.contains("parallels favor [PIRATES]")
}

test "asked about a gap, she tests each stock phrase against it" {
  expect play(["brush 1", "ask 1a"]).contains("No stock phrase matches yet.\" \"I shan't commit")
  reply = play(["brush 1", "brush 2", "brush 2", "ask 1a"])
  expect reply.contains("(floor 2): it would fit here") and reply.contains("I would print")
  expect reply.contains("THANKS BE TO FORTUNE (floor 2): too wide for this gap")
}

test "a stock phrase can also be too narrow, or ruled out by a fragment" {
  expect play(["winter", "winter", "winter", "winter", "brush 7", "brush 7", "ask 7b"])
    .contains("GO WITH THE GODS (floor 7): too narrow for this gap")
  expect play(["brush 1", "brush 2", "brush 2", "winter", "ask 1a"])
    .contains("THANKS BE TO FORTUNE (floor 2): the surviving letters rule it out here")
}

test "a stock phrase of the right width can be ruled out by the stroke" {
  expect play(["winter", "winter", "brush 4", "brush 5", "ask 5a"])
    .contains("TITUS MADE THIS (floor 4): it has the width, but not the stroke")
}

test "the same guess in two gaps supports neither" {
  reply = play(["brush 2", "brush 3", "2b law", "3b law"])
  expect reply.contains("Yours [LAW] No parallel") and reply.contains("no use pointing at 2b")
  expect play(["brush 2", "brush 3", "2b law", "ask 3b"]) == play(["brush 2", "brush 3", "ask 3b"])
}

// In town 1, gap 1a held HECATE, and its first fragment is TE.
test "winter tells each author how the fragments treat them" {
  summer = ["brush 1", "brush 2", "1a hermes", "publish 1a", "winter"]
  reply = play(summer)
  expect reply.contains("publishes [HECATE] for 1a")
  expect reply.contains(
    "joins the edge: [...]TE You: [HERMES] is an embarrassment, -6. Dr. Quarrie: [HECATE] stands"
  )
  expect play(summer + ["look 1"]).contains("THANKS BE TO [..1a..]TE")
  expect play(summer + ["winter", "winter"])
    .contains("the word is HECATE. Dr. Quarrie: [HECATE] is confirmed")
  expect play(summer + ["journal"]).contains("Reputations: you -6, Dr. Quarrie 0 (9 at stake).")
}

test "a standing reading is shown around the letters that have turned up" {
  expect play(["brush 1", "1a hecate", "publish all", "winter", "look 1"]).contains("TO [HECA]TE")
  expect play(["brush 1", "winter", each("1a hecate", "1a heca"), "publish 1a"])
    == "[HECA]TE goes to the printer for 1a, with 4 points at stake."
}

// In town 7, the first winter leaves HE[...] at 1a, PR[...] at 1b and [...]ER at 2a.
fn after_fragments(lines: [Str]) -> Text { play(["brush 1", "brush 2", "winter"] + lines, town: 7) }

fn keep_those_letters(floor_reads: Str) -> Text {
  "\"The floor reads {floor_reads}. Keep those letters, and fill the gap.\" Refused."
}

const a_to_z = "\"They had the letters A to Z, and managed without anything else.\""

test "a word that contradicts a fragment is refused for that, and not for its width" {
  expect after_fragments(["1b pirates"]) == keep_those_letters("PR[...]")
  expect after_fragments([each("2a pearls", "2a [pearls]")]) == keep_those_letters("[...]ER")
}

test "letters outside brackets make a whole word, which has to agree with the fragments" {
  expect after_fragments([each("1a ne[re]", "1a he[]", "1a cate[]", "1a [ca]te", "1a cate]")])
    == keep_those_letters("HE[...]")
  expect after_fragments([each("1a h[ermes]", "1a he[rmes]", "1a [he]rmes", "1a he[rmes")])
    .contains("HE[RMES] is pencilled in.")
}

test "any other entry is the whole word or its missing letters" {
  typed = each("cate", "[cate]", "hecate", "[hecate]", "[ca][te]", "[[ca]te]", "[cate")
  expect after_fragments(["1a {typed}"]).contains("HE[CATE] is pencilled in.")
  expect after_fragments(["1a [nere]"]).contains("HE[NERE] is pencilled in.")
  expect after_fragments(["1b priests"]).contains("PR[IESTS] is pencilled in.")
  expect after_fragments(["2a silv"]).contains("[SILV]ER is pencilled in.")
}

test "a word that keeps the fragment's letters can still be refused for its width" {
  expect after_fragments([each("1a heracles", "1a he[racles]")])
    == "\"HE[RACLES] needs 24 stones, and the gap has 17. Were you planning to move the wall?\" Refused."
  expect after_fragments([each("1a cat", "1a he[cat]")])
    == "\"HE[CAT] needs 12 stones, and the gap has 17. Did they fill the rest with fish?\" Refused."
}

test "an entry that isn't made of letters is told so, whatever the fragments say" {
  expect after_fragments([each("1b pir4tes", "1b pi[r4tes]", "1b []", "1b ][", "1b é[iests]")])
    == a_to_z
}

test "a word that contradicts a fragment disturbs neither pencil nor print" {
  expect after_fragments(["1a h[ermes]", "1a ne[re]", "1a he[]", "publish 1a"])
    == "HE[RMES] goes to the printer for 1a, with 4 points at stake."
  expect after_fragments(["1a hermes", "publish 1a", each("1a nereus", "1a ne[re]")])
    .contains("live with it")
}

test "a gap that's in print or mended takes no new word" {
  expect play(["brush 1", "1a hermes", "publish 1a", "1a hecate"]).contains("live with it")
  expect play(["brush 1", "winter", "winter", "winter", "1a hermes"])
    .contains("nothing left to guess")
  expect play(["brush 1", each("publish 1a", "publish all")]).contains("nothing in pencil")
}

test "publishing the wrong gap doesn't deny the word that's in pencil elsewhere" {
  expect play(["brush 1", "1a hecate", "publish 1b"]) == "Nothing is pencilled there."
  expect play(["brush 1", "1a hecate", "publish 2a"]) == "No such gap has been uncovered."
}

test "publishing a gap that's buried, in print or mended says which" {
  printed = ["brush 1", "1a hecate", "publish 1a", each("map", "1b priests")]
  expect play(printed + ["publish 1a"], town: 7)
    == "Your reading of that gap is in print, and you'll have to live with it."
  expect play(printed + [each("publish 4a", "publish 1c")], town: 7)
    == "No such gap has been uncovered."

  mended = printed[..] + ["erase 1b", "winter", "brush 4", "winter"]
  expect play(mended + [each("publish 1a", "publish 1b")], town: 7)
    == "Fragments have filled that gap, so there's nothing left to guess."
  expect play(mended + [each("publish 4a", "publish all")], town: 7)
    == "There's nothing in pencil to publish. Restore a gap first."
}

test "a published guess is no more a parallel than a pencilled one" {
  reply = play(["brush 2", "brush 3", "2b law", "publish 2b", "3b law"])
  expect reply.contains("Yours [LAW] No parallel") and reply.contains("no use pointing at 2b")
}

// In town 7 she prints [LOT] for 2b in the first winter, and the second mends it.
test "she warns against a guess only if it's in another gap that's still open" {
  first_year = ["brush 1", "brush 2", "winter"]
  expect not play(first_year + ["2b lot"], town: 7).contains("no use pointing")
  expect play(first_year + ["brush 3", "3b lot"], town: 7).contains("no use pointing at 2b.")
  expect not play(first_year + ["winter", "winter", "brush 3", "3b lot"], town: 7)
    .contains("no use pointing")
}

test "the last winter tells the town's history, and what was wrongly printed" {
  years = ["winter", "winter", "winter", "winter", "winter"]
  wrong = play(["brush 1", "brush 2", "1a hermes", "1b clouds", "publish all"] + years)
  expect wrong.contains("HECATE The town kept the witch goddess's rites")
  expect wrong.contains("[HERMES] for 1a, so the guidebooks still say, \"The town's patron")
  expect wrong.contains("you printed [CLOUDS] for 1b, which is still quoted")
  expect wrong.contains("The soil keeps 11 chapters") and wrong.contains("holding the ruler")

  right = play(["brush 1", "1a hecate", "publish all"] + years)
  expect not right.contains("Erratum") and right.contains("I seldom heard why")
  expect play(["winter"] + years).contains("never once wrong in print")
}

fn rows_of(lines: [Str]) -> List<Text> {
  var session = Session(7), reply = ""
  for line in lines { reply = session.respond(line) }
  reply.lines().map(row => copy row)
}

test "the hint about restoring fits on one line" {
  expect rows_of([each("restore", "restore 1a", "1a old man")])
    == ["Give the gap and one word for it, as in 'restore 1a APOLLO'."]
}

test "the printer's receipt for a long word is wrapped" {
  cited = ["brush 1", "1b iiiiiiiiiiiii", "cite 1b 1.2"]
  receipt: List<Text> = [
    "[IIIIIIIIIIIII] goes to the printer for 1b, citing 1.2, with 26 points at",
    "stake.",
  ]
  expect rows_of(cited + ["publish 1b"]) == receipt
  expect rows_of(cited + ["1a hecate", "publish all"])
    == ["[HECATE] goes to the printer for 1a, with 6 points at stake."] + receipt
}

test "a refused word that's wider than a line runs on to the next" {
  expect rows_of(["brush 1", "1a {"m".repeat(80)}"]) == [
    "\"[{"M".repeat(74)}",
    "MMMMMM]",
    "needs 480 stones, and the gap has 25. Were you planning to move the wall?\"",
    "Refused.",
  ]
}

// The rest of these tests play whole games of generated moves, and check the rules in NOTES.md.

pub fn game_of(session: Session) -> read Game { session.game }

pub fn example_command(spot: Spot) -> Text { commands[spot % commands.size].0 }

fn words_outside_brackets(reply: Str) -> List<Text> {
  var outside = "", depth = 0
  for byte in reply.bytes {
    if byte == '[' { depth += 1 }
    outside.push(if depth == 0 and byte.is_letter() { byte } else { ' ' })
    if byte == ']' { depth -= 1 }
  }

  outside.words().map(word => copy word)
}

test "a reading is printed outside brackets only if it survives on some floor" (
  seed: Int,
  moves: List<Move>,
) {
  readings = Set.of(Question.all.flat_map(question => question.readings()).map(known => known.word))
  var session = Session(seed)
  for move in [Move.brush(0)] + moves + [Move.end_season, :end_season, :end_season] {
    if session.is_over { break }
    for line in lines_for(session, move) {
      reply = session.respond(line)
      expect reply.lines().all(row => row.size <= 76)
      for word in words_outside_brackets(reply).filter(word => readings.has(word)) {
        expect session.game.dig.evidence.sightings().any(sighting => sighting.word == word)
      }
    }
  }
}

fn Session.her_articles(self) -> List<Article> {
  @game.journal.articles.filter(article => article.author == :colleague)
}

test "she says and prints the same, whatever the player has guessed or cited" (
  seed: Int,
  moves: List<Move>,
) {
  var guesser = Session(seed), digger = Session(seed)
  for move in [Move.brush(1), :brush(2)] + moves + [Move.end_season] {
    if guesser.is_over { break }
    _ = make_move(edit guesser, move)
    if move is :brush(_) | :end_season { _ = make_move(edit digger, move) }

    expect guesser.her_articles() == digger.her_articles()
  }

  for id in guesser.game.dig.evidence.gap_ids() {
    expect guesser.respond("ask {id.label()}") == digger.respond("ask {id.label()}")
  }
}

test "a game reads the same, however often the player asks for clues" (
  seed: Int,
  summers: [Summer; 3],
) {
  var asker = Session(seed), quiet = Session(seed)
  for move in whole_game(summers) {
    for id in asker.game.dig.evidence.gap_ids() { _ = asker.respond("clue {id.label()}") }
    for line in lines_for(quiet, move) { expect asker.respond(line) == quiet.respond(line) }
  }
}

test "a player who reads every clue rightly is never embarrassed, and beats her" (seed: Int) {
  var session = Session(seed), last_reply = ""
  for floors in [[1, 1, 2, 3, 3], [4, 4, 5, 5, 6], [7, 8, 8, 9, 9]] {
    for floor in floors { _ = session.respond("brush {floor}") }
    for id, damage in copy session.game.dig.evidence.damage {
      _ = session.respond("{id.label()} {buried.true_word(seed, damage.question)}")
      if buried.clue_line(damage.question) is some(clue) {
        _ = session.respond("cite {id.label()} {clue.label()}")
      }
    }

    expect session.respond("publish all").count("goes to the printer") == 6
    last_reply = end_season(edit session)
  }

  expect session.respond("journal").count("is upheld") == 9
  expect session.is_over and not last_reply.contains("Erratum") and last_reply.contains("[FRIEND]")
}

// The words that a player is likeliest to try: those on the floors, and her readings of any gap.
fn likely_words(on_floors: [Text]) -> Set<Text> {
  Set.of(
    on_floors + Question.all.flat_map(question => question.readings()).map(known => known.word)
  )
}

test "what she says of an accepted word is true of the floors and of her files" (
  seed: Int,
  moves: List<Move>,
  spot: Spot,
) {
  var session = after_moves(seed, [Move.brush(0), :brush(2)] + moves)
  id = pick_gap(session.game.dig.evidence, spot) else panic("two floors have been brushed")
  question = session.game.dig.evidence.damage_at(id).question
  on_floors = session.game.dig.evidence.sightings().map(sighting => sighting.word)
  for word in likely_words(on_floors) {
    reply = unwrapped(session.respond("{id.label()} {word}"))
    if not reply.contains("is pencilled in") { continue }
    pencilled = (session.game.drafts.get(id) else panic("she said that it's pencilled in")).word()
    has_parallel = on_floors.has(pencilled)
    is_hers = question.readings().any(reading => reading.word == pencilled)

    // She can't tell what kind of word it is, so she mustn't bring up the kind that's wanted.
    expect not reply.contains(question.sought)
    expect reply.contains("original") == (not is_hers and not has_parallel)
    expect reply.contains("It has a parallel, I grant you.") == (not is_hers and has_parallel)
    expect reply.count("She has no history on file for this word.") == if is_hers { 0 } else { 1 }
  }
}

// Her readings all have the width, so only the stroke can refuse one in a fresh gap.
test "the letters that a close-up allows at one end are the ones that she accepts there" (
  seed: Int,
  spot: Spot,
) {
  floor = Floor.all[spot / 2]
  id = GapId { floor, letter: Char(u8('a' + spot % 2)) }
  var session =
    after_moves(seed, List.filled(floor.season - 1, Move.end_season) + [Move.brush(spot / 2)])
  closeup = unwrapped(session.respond("study {id.label()}"))
  allowed = closeup.cut_text(" lost letter ").1
  for reading in session.game.dig.evidence.damage_at(id).question.readings() {
    word = reading.word
    letter = if closeup.contains("the first lost") { word[0] } else { word[word.size - 1] }
    is_allowed = if allowed is some(listed) { listed.has(letter) } else { true }
    expect session.respond("{id.label()} {word}").contains("is pencilled in") == is_allowed
  }
}

fn fits(gap: Gap, lost: Str) -> Bool {
  _ = gap.restore(lost) catch _ { return false }
  true
}

// The rules for an entry, as NOTES.md gives them. Returns the letters that she should measure, or
// none if she should point to the surviving ones.
fn model_letters(gap: Gap, word: Str, has_letter_outside: Bool) -> Str? {
  agrees = word.starts_with(gap.head)
    and word.ends_with(gap.tail)
    and word.size > gap.head.size + gap.tail.size
  if not agrees {
    return if has_letter_outside or width(word) > gap.space + 1 { none } else { word }
  }

  middle = word[gap.head.size..word.size - gap.tail.size]
  if has_letter_outside or fits(gap, middle) or not fits(gap, word) { middle } else { word }
}

// Every beginning of each reading, both alone and between the gap's surviving letters.
fn attempts(question: Question, gap: Gap) -> List<Text> {
  var words = List<Text>()
  for reading in question.readings() {
    for size in 1..=reading.word.size {
      words.push(reading.word[..size])
      words.push(gap.head + reading.word[..size] + gap.tail)
    }
  }

  words
}

test "she answers the word that was typed, wherever its brackets are" (
  seed: Int,
  spot: Spot,
  skipped: Size,
  enclosed: Size,
) {
  var session = after_moves(seed, [:brush(0), :brush(1), :brush(2), :end_season, :brush(3)])
  id = pick_gap(session.game.dig.evidence, spot) else panic("four floors have been brushed")
  gap = session.game.gap_at(id)
  for word in attempts(session.game.dig.evidence.damage_at(id).question, gap) {
    from = skipped % (word.size + 1)
    to = from + enclosed % (word.size - from + 1)
    entries: List<(Text, Bool)> = [
      (word, false),
      ("[{word}]", false),
      ("{word[..from]}[{word[from..to]}]{word[to..]}", to - from < word.size),
    ]
    for (typed, has_letter_outside) in entries {
      var expected = session.game.drafts.get(id)?.word()
      reply = unwrapped(session.respond("{id.label()} {typed}"))
      if model_letters(gap, word, has_letter_outside) is some(lost) {
        expect reply.contains("\"{gap.head}[{lost}]{gap.tail} ")
        if fits(gap, lost) { expected = gap.head + lost + gap.tail }
      } else {
        expect reply == keep_those_letters("{gap.head}[...]{gap.tail}")
      }

      expect session.game.drafts.get(id)?.word() == expected
    }
  }
}
