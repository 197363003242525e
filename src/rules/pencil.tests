// Keeps a note of what's in pencil as a player could, from what the game announces. Both the game's
// own pencil and all that it says about it have to agree with those notes. So do its warnings.
import ../command { Mistake }
import ../floors { Floor, GapId, seasons }
import ../help { example_command }
import ../moves { Move, Spot, lines_for }
import ../playing { drawn_line, unwrapped }
import ../session { Session, game_of }

// Unlike a Move, the others may name any gap on the site, even one that's buried, mended or in
// print. And `winter` is typed just once, so it may only draw a warning.
type Step = move(Move) | publish(Spot) | erase(Spot) | winter | winter_after(Aside)

// Something that's typed between two winters.
type Aside = example(Spot) | mistyped(Spot, Spot) | noise(Text)

// The help has an example of each command. One that's mistyped has lost a character.
fn Aside.line(self) -> Text {
  match self {
    :example(spot) => example_command(spot)
    :mistyped(spot, place) => {
      line = example_command(spot)
      at = place % line.size
      line[..at] + line[at + 1..]
    }
    :noise(text) => "# {text}"
  }
}

fn label_at(spot: Spot) -> Text { "{spot / 2 + 1}{if spot % 2 == 0 { "a" } else { "b" }}" }

fn id_of(label: Str) -> GapId {
  GapId { floor: Floor.all[label[0] - '1'], letter: Char(label[1]) }
}

fn without_brackets(text: Str) -> Text { text.replace("[", "").replace("]", "") }

// `pencil` has the whole word for each label, and `footnotes` the line that's cited for it.
type Player {
  session: Session,
  pencil: Map<Text, Text> = Map(),
  footnotes: Map<Text, Text> = Map(),
  has_dug: Bool = false,  // this season
  last_reply: Text = "",
}

fn Player.note_restoration(edit self, label: Str, reply: Str) {
  (before, some(_)) = reply.cut_text(" is pencilled in.") else return
  word = without_brackets(before.words().last() else panic("the word is announced"))
  is_lost = @pencil.get(label) != word and @footnotes.swap_remove(label) is not none
  expect reply.ends_with("The old footnote is rubbed out.") == is_lost
  @pencil[label] = word
}

// Returns the reply that's due to citing or publishing a gap that can take no word.
fn why_closed(session: Session, label: Str) -> Text? {
  game = game_of(session)
  id = id_of(label)
  if not game.dig.evidence.damage.has(id) { return "No such gap has been uncovered." }
  if game.dig.evidence.open_gap(id) is none {
    return "Fragments have filled that gap, so there's nothing left to guess."
  }

  if game.journal.article(:player, id) is none { return none }
  "Your reading of that gap is in print, and you'll have to live with it."
}

// Returns a part of the reply that's due, or none if the line should be accepted.
fn Player.objection(self, label: Str, line: Text?) -> Text? {
  if why_closed(@session, label) is some(reason) { return reason }
  word = @pencil.get(label) else return "Nothing is pencilled there."
  text = line else return "No such line"
  if text.has('[') { return "has a hole in it" }
  if " {text} ".contains(" {word} ") { "only a parallel" } else { none }
}

fn Player.check_footnote(edit self, label: Str, number: Str, reply: Str) {
  line = drawn_line(@session, number)
  if @objection(label, line) is some(objection) {
    expect reply.contains(objection)
    return
  }

  expect without_brackets(reply)
    == "Dr. Quarrie copies out line {number}: {line else panic("it's drawn")}"
      + " \"I fail to see the connection, but it's your footnote.\""
      + " {@pencil[label]} has a footnote, which doubles its stake."
  @footnotes[label] = number
}

fn Player.check_erasure(edit self, label: Str, reply: Str) {
  was_there = @pencil.swap_remove(label) is not none
  expect reply == if was_there { "Rubbed out." } else { "Nothing is pencilled there." }
}

fn Player.check_publication(edit self, wanted: Str, reply: Str, earlier: Session) {
  if wanted != "all" and why_closed(earlier, wanted) is some(reason) {
    expect reply == reason and game_of(@session) == game_of(earlier)
    return
  }

  labels = @pencil.keys().filter(label => wanted == "all" or wanted == label)
  expect reply.contains("nothing in pencil") == @pencil.is_empty()
  expect (reply == "Nothing is pencilled there.") == (labels.is_empty() and not @pencil.is_empty())
  expect reply.count("goes to the printer") == labels.size
  for label in labels {
    citing = @footnotes.get(label).map(number => ", citing {number}") else ""
    expect without_brackets(reply)
      .contains("{@pencil[label]} goes to the printer for {label}{citing}, with")
    _ = @pencil.swap_remove(label)
  }
}

// No season ends undug, or over a pencilled word, unless the very last reply warned of it.
fn Player.due_warning(self) -> Text? {
  if @pencil.is_empty() and @has_dug { return none }
  labels = @pencil.keys().sorted().join(" ")
  warning: Text = if @pencil.is_empty() {
    "You haven't dug this season, and its 5 days would be lost. Type 'winter' again to go on."
  } else {
    "Still in pencil: {labels}. Type 'publish all', or 'winter' again to go on."
  }

  if @last_reply == warning { none } else { warning }
}

fn Player.check_winter(edit self, reply: Str, earlier: Session) {
  if @due_warning() is some(warning) {
    expect reply == warning
    expect game_of(@session) == game_of(earlier) and not @session.is_over
    return
  }

  expect reply.contains("Winter.")
  expect not reply.contains("Still in pencil") and not reply.contains("You haven't dug")
  @has_dug = false

  before = @pencil.size
  evidence = game_of(@session).dig.evidence
  @pencil.retain((label, word) => {
    evidence.open_gap(id_of(label)) is some(gap)
      and word.starts_with(gap.head)
      and word.ends_with(gap.tail)
  })

  expect reply.count("is rubbed out") == before - @pencil.size
}

fn Player.enter(edit self, line: Str) {
  if @session.is_over { return }
  earlier = @session
  reply = unwrapped(@session.respond(line))
  match line.words().list() {
    _ if Mistake.all.any(mistake => mistake.advice == reply) => {}
    ["erase", label] => @check_erasure(label, reply)
    ["cite", label, number] => @check_footnote(label, number, reply)
    ["publish", wanted] => @check_publication(wanted, reply, earlier)
    ["brush", _] => if reply.starts_with("Floor ") { @has_dug = true }
    ["winter"] => @check_winter(reply, earlier)
    [label, _] | ["restore", label, _] => @note_restoration(label, reply)
    else => {}
  }

  expect Map.of_pairs(game_of(@session).drafts.map((id, draft) => (id.label(), draft.word())))
    == @pencil
  @footnotes.retain((label, _) => @pencil.has(label))
  expect Map.of_pairs(
    game_of(@session).drafts.filter_map((id, draft) => (id.label(), (try draft.footnote).label()))
  ) == @footnotes
  @last_reply = reply
}

fn Player.take_step(edit self, step: Step) {
  lines: List<Text> = match step {
    :move(move) => lines_for(@session, move)
    :publish(spot) => ["publish {label_at(spot)}"]
    :erase(spot) => ["erase {label_at(spot)}"]
    :winter => ["winter"]
    :winter_after(aside) => ["winter", aside.line(), "winter"]
  }

  for line in lines { @enter(line) }
}

// Each of these is one of her readings, so most of them fit.
const opening = ["brush 1", "brush 2", "brush 3", "1a hecate", "1b priests", "2b lot", "3a people"]

test "the pencil, and what's said of it, agree with the player's own notes" (
  seed: Int,
  steps: List<Step>,
) {
  var player = Player { session: Session(seed) }
  for line in opening { player.enter(line) }
  for line in ["cite 1b 1.2", "cite 2b 2.2"] { player.enter(line) }
  for step in steps { player.take_step(step) }
}

test "winter warns just when it should, in a game that begins with nothing dug" (
  seed: Int,
  steps: List<Step>,
) {
  var player = Player { session: Session(seed) }
  for step in steps { player.take_step(step) }

  // Two `winter`s are always enough to end a season.
  for _ in 0..2 * seasons { player.enter("winter") }
  expect player.session.is_over
}
