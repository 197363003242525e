// Which of the player's entries Dr. Quarrie accepts, and what word she takes each one for.
import ../floors { Floor, GapId }
import ../gap { Gap }
import ../letters { width }
import ../moves { Spot, pick_gap }
import ../playing { play_on, unwrapped }
import ../questions { Question }
import ../session { Session, game_of }

// Her readings all have the width, so only the stroke can refuse one in a fresh gap.
test "the letters that a close-up allows at one end are the ones that she accepts there" (
  seed: Int,
  spot: Spot,
) {
  floor = Floor.all[spot / 2]
  id = GapId { floor, letter: Char(u8('a' + spot % 2)) }
  var session = Session(seed)
  _ = play_on(edit session, "<to season {floor.season}>, brush {floor.number()}")
  closeup = unwrapped(session.respond("study {id.label()}"))
  allowed = closeup.cut_text(" lost letter ").1
  for reading in game_of(session).dig.evidence.damage_at(id).question.readings() {
    word = reading.word
    letter = if closeup.contains("the first lost") { word[0] } else { word[word.size - 1] }
    is_allowed = if allowed is some(listed) { listed.has(letter) } else { true }
    expect session.respond("{id.label()} {word}").contains("is pencilled in") == is_allowed
  }
}

fn fits(gap: Gap, lost: Str) -> Bool {
  _ = gap.restore(lost) catch _ { return false }
  true
}

// The rules for an entry, as README.md and NOTES.md give them. Returns the letters that she should
// measure, or none if she should point to the surviving ones.
fn model_letters(gap: Gap, word: Str, has_letter_outside: Bool) -> Str? {
  agrees = word.starts_with(gap.head)
    and word.ends_with(gap.tail)
    and word.size > gap.head.size + gap.tail.size
  if not agrees {
    return if has_letter_outside or width(word) > gap.space + 1 { none } else { word }
  }

  middle = word[gap.head.size..word.size - gap.tail.size]
  if has_letter_outside or fits(gap, middle) or not fits(gap, word) { middle } else { word }
}

// Every beginning of each reading, both alone and between the gap's surviving letters.
fn attempts(question: Question, gap: Gap) -> List<Text> {
  var words = List<Text>()
  for reading in question.readings() {
    for size in 1..=reading.word.size {
      words.push(reading.word[..size])
      words.push(gap.head + reading.word[..size] + gap.tail)
    }
  }

  words
}

test "she answers the word that was typed, wherever its brackets are" (
  seed: Int,
  spot: Spot,
  skipped: Size,
  enclosed: Size,
) {
  var session = Session(seed)
  _ = play_on(edit session, "brush 1, brush 2, brush 3, <end season>, brush 4")
  id = pick_gap(game_of(session).dig.evidence, spot) else panic("four floors have been brushed")
  gap = game_of(session).gap_at(id)
  for word in attempts(game_of(session).dig.evidence.damage_at(id).question, gap) {
    from = skipped % (word.size + 1)
    to = from + enclosed % (word.size - from + 1)
    entries: List<(Text, Bool)> = [
      (word, false),
      ("[{word}]", false),
      ("{word[..from]}[{word[from..to]}]{word[to..]}", to - from < word.size),
    ]
    for (typed, has_letter_outside) in entries {
      var expected = game_of(session).drafts.get(id)?.word()
      reply = unwrapped(session.respond("{id.label()} {typed}"))
      if model_letters(gap, word, has_letter_outside) is some(lost) {
        expect reply.contains("\"{gap.head}[{lost}]{gap.tail} ")
        if fits(gap, lost) { expected = gap.head + lost + gap.tail }
      } else {
        expect reply
          == "\"The floor reads {gap.head}[...]{gap.tail}. Keep those letters, and fill the gap.\" Refused."
      }

      expect game_of(session).drafts.get(id)?.word() == expected
    }
  }
}
