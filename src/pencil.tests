// Keeps a note of what's in pencil as a player could, from what the game announces. Both the game's
// own pencil and all that it says about it have to agree with those notes.
import ./command { Mistake }
import ./floors { Floor, GapId }
import ./session { Move, Session, Spot, example_command, game_of, lines_for, unwrapped }

// Unlike a Move, the others may name any gap on the site, even one that's buried, mended or in
// print.
type Step = move(Move) | publish(Spot) | erase(Spot) | winter | winter_after(Aside)

// Something that's typed between two winters.
type Aside = example(Spot) | mistyped(Spot, Spot) | noise(Text)

// The help has an example of each command. One that's mistyped has lost a character.
fn Aside.line(self) -> Text {
  match self {
    :example(spot) => example_command(spot)
    :mistyped(spot, place) => {
      line = example_command(spot)
      at = place % line.size
      line[..at] + line[at + 1..]
    }
    :noise(text) => "# {text}"
  }
}

fn label_at(spot: Spot) -> Text { "{spot / 2 + 1}{if spot % 2 == 0 { "a" } else { "b" }}" }

fn id_of(label: Str) -> GapId {
  GapId { floor: Floor.all[label[0] - '1'], letter: Char(label[1]) }
}

fn without_brackets(text: Str) -> Text { text.replace("[", "").replace("]", "") }

// `pencil` has the whole word for each label.
type Player { session: Session, pencil: Map<Text, Text> = Map(), last_reply: Text = "" }

fn Player.note_restoration(edit self, label: Str, reply: Str) {
  (before, some(_)) = reply.cut_text(" is pencilled in.") else return
  @pencil[label] = without_brackets(before.words().last() else panic("the word is announced"))
}

fn Player.check_erasure(edit self, label: Str, reply: Str) {
  was_there = @pencil.swap_remove(label) is not none
  expect reply == if was_there { "Rubbed out." } else { "Nothing is pencilled there." }
}

fn Player.check_publication(edit self, wanted: Str, reply: Str) {
  labels = @pencil.keys().filter(label => wanted == "all" or wanted == label)
  expect reply.contains("nothing in pencil") == @pencil.is_empty()
  expect (reply == "Nothing is pencilled there.") == (labels.is_empty() and not @pencil.is_empty())
  expect reply.count("goes to the printer") == labels.size
  for label in labels {
    expect without_brackets(reply).contains("{@pencil[label]} goes to the printer for {label}")
    _ = @pencil.swap_remove(label)
  }
}

fn Player.check_winter(edit self, reply: Str) {
  // No season ends over a pencilled word unless the very last reply warned of it.
  warning = "Still in pencil: {@pencil.keys().sorted().join(" ")}."
  is_warning_due = not @pencil.is_empty() and not @last_reply.starts_with(warning)
  expect reply.starts_with(warning) == is_warning_due
  expect reply.contains("Winter.") == not is_warning_due
  if is_warning_due { return }

  before = @pencil.size
  evidence = game_of(@session).dig.evidence
  @pencil.retain((label, word) => {
    evidence.open_gap(id_of(label)) is some(gap)
      and word.starts_with(gap.head)
      and word.ends_with(gap.tail)
  })

  expect reply.count("is rubbed out") == before - @pencil.size
}

fn Player.enter(edit self, line: Str) {
  if @session.is_over { return }
  reply = unwrapped(@session.respond(line))
  match line.words().list() {
    _ if Mistake.all.any(mistake => mistake.advice == reply) => {}
    ["erase", label] => @check_erasure(label, reply)
    ["publish", wanted] => @check_publication(wanted, reply)
    ["winter"] => @check_winter(reply)
    [label, _] | ["restore", label, _] => @note_restoration(label, reply)
    else => {}
  }

  expect Map.of_pairs(game_of(@session).drafts.map((id, draft) => (id.label(), draft.word())))
    == @pencil
  @last_reply = reply
}

fn Player.take_step(edit self, step: Step) {
  lines: List<Text> = match step {
    :move(move) => lines_for(@session, move)
    :publish(spot) => ["publish {label_at(spot)}"]
    :erase(spot) => ["erase {label_at(spot)}"]
    :winter => ["winter"]
    :winter_after(aside) => ["winter", aside.line(), "winter"]
  }

  for line in lines { @enter(line) }
}

// Each of these is one of her readings, so most of them fit.
const opening = ["brush 1", "brush 2", "brush 3", "1a hecate", "1b priests", "2b lot", "3a people"]

test "the pencil, and what's said of it, agree with the player's own notes" (
  seed: Int,
  steps: List<Step>,
) {
  var player = Player { session: Session(seed) }
  for line in opening { player.enter(line) }
  for step in steps { player.take_step(step) }
}
