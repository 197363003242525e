// Dr. Quarrie can't see what's buried. So where two towns have yielded the same evidence, she has
// to say and print the same in both, although the words under the soil differ.
import ./buried
import ./evidence { Evidence }
import ./moves { lines_for }
import ./session { Session, game_of }

// Also returns the evidence after each step, since what she has printed rests on what was known
// then.
fn after(town: Int, digging: Str) -> (Session, List<Evidence>) {
  var session = Session(town), history = List<Evidence>()
  for line in digging.split(',') {
    _ = session.respond(line)
    history.push(game_of(session).dig.evidence)
  }

  (session, history)
}

// All that the player can learn without digging, as far as her post before the next sieving.
fn transcript(take session: Session) -> List<Text> {
  evidence = game_of(session).dig.evidence
  var lines = List<Text>()
  for id in evidence.gap_ids() {
    label = id.label()
    lines.extend(["look {id.floor.number()}", "study {label}", "ask {label}", "clue {label}"])
    for reading in evidence.damage_at(id).question.readings() {
      lines.extend(["{label} {reading.word}", "{label} {reading.word[..2]}Z{reading.word[3..]}"])
    }

    lines.push("publish {label}")
  }

  var replies = (lines + ["journal", "map"]).map(line => session.respond(line))
  for line in lines_for(session, :winter) {
    replies.push(session.respond(line).cut_text("Winter.").0)
  }

  replies
}

fn has_other_word_in_a_gap(evidence: Evidence, town: Int, twin: Int) -> Bool {
  evidence.damage.any((_, damage) => {
    buried.true_word(town, damage.question) != buried.true_word(twin, damage.question)
  })
}

data Town { number: Int, history: List<Evidence>, transcript: List<Text> }

const towns_compared = 100

// Between them, these uncover every gap. They're short, since each find makes twins rarer, and on
// some floors the first fragments settle both words.
const diggings = [
  "brush 1",
  "brush 1,winter",
  "brush 2,brush 2,brush 1",
  "brush 3,winter",
  "winter,winter,brush 4",
  "winter,winter,brush 4,brush 5",
  "winter,winter,brush 4,winter",
  "winter,winter,brush 6,brush 6",
  "winter,winter,winter,winter,brush 7,brush 7",
  "winter,winter,winter,winter,brush 8",
  "winter,winter,winter,winter,brush 9",
  "brush 1,winter,winter,winter,brush 3",
]

test "she says and prints the same in two towns whose uncovered evidence is the same" {
  digging = each(diggings)
  var earlier = List<Town>(), telling_pairs = 0
  for number in 0..towns_compared {
    (session, history) = after(number, digging)
    town = Town { number, history, transcript: transcript(session) }
    for twin in earlier.filter(twin => twin.history == history) {
      expect town.transcript == twin.transcript
      if has_other_word_in_a_gap(history[history.size - 1], number, twin.number) {
        telling_pairs += 1
      }
    }

    earlier.push(town)
  }

  // Without twins that differ in a word that she's asked about, this test would show little.
  expect telling_pairs > 0
}
