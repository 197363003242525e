// Dr. Quarrie can't see what's buried. So where two towns have yielded the same evidence, she has
// to say and print the same in both, although the words under the soil differ.
import ../buried
import ../evidence { Evidence }
import ../playing { lines_to_end_season, play_on }
import ../session { Session, game_of }

// All that the player can learn without digging, as far as her post before the next sieving.
fn transcript(take session: Session) -> List<Text> {
  evidence = game_of(session).dig.evidence
  var lines = List<Text>()
  for id in evidence.gap_ids() {
    label = id.label()
    lines.extend(["look {id.floor.number()}", "study {label}", "ask {label}", "clue {label}"])
    for reading in evidence.damage_at(id).question.readings() {
      lines.extend(["{label} {reading.word}", "{label} {reading.word[..2]}Z{reading.word[3..]}"])
    }

    lines.push("publish {label}")
  }

  var replies = (lines + ["journal", "map"]).map(line => session.respond(line))
  for line in lines_to_end_season(session) {
    replies.push(session.respond(line).cut_text("Winter.").0)
  }

  replies
}

fn has_other_word_in_a_gap(evidence: Evidence, town: Int, twin: Int) -> Bool {
  evidence.damage.any((_, damage) => {
    buried.true_word(town, damage.question) != buried.true_word(twin, damage.question)
  })
}

// `history` has the evidence after each step, since what she has printed rests on what was known
// then.
data Town { number: Int, history: List<Evidence>, transcript: List<Text> }

fn Town.new(number: Int, digging: Str) -> Town {
  var session = Session(number), history = List<Evidence>()
  for step in digging.split(',') {
    _ = play_on(edit session, step)
    history.push(game_of(session).dig.evidence)
  }

  Town { number, history, transcript: transcript(session) }
}

const towns_compared = 100

// Between them, these uncover every gap. They're short, since each find makes twins rarer, and on
// some floors the first fragments settle both words.
const diggings = [
  "brush 1",
  "brush 1, <end season>",
  "brush 2, brush 2, brush 1",
  "brush 3, <end season>",
  "<to season 2>, brush 4",
  "<to season 2>, brush 4, brush 5",
  "<to season 2>, brush 4, <end season>",
  "<to season 2>, brush 6, brush 6",
  "<to season 3>, brush 7, brush 7",
  "<to season 3>, brush 8",
  "<to season 3>, brush 9",
  "brush 1, <end season>, <end season>, brush 3",
]

test "she says and prints the same in two towns whose uncovered evidence is the same" {
  digging = each(diggings)
  var earlier = List<Town>(), telling_pairs = 0
  for number in 0..towns_compared {
    town = Town(number, digging)
    for twin in earlier.filter(twin => twin.history == town.history) {
      expect town.transcript == twin.transcript
      if has_other_word_in_a_gap(town.history[town.history.size - 1], number, twin.number) {
        telling_pairs += 1
      }
    }

    earlier.push(town)
  }

  // Without twins that differ in a word that she's asked about, this test would show little.
  expect telling_pairs > 0
}
