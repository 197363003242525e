// What has been uncovered. It has no place for a guess, or for anything that's still buried.
import ./floors { Floor, GapId, LineId, Part }
import ./gap { Gap }
import ./questions { Question }

pub type Word = intact(Text) | damaged(GapId)

pub data Passage { floor: Floor, part: Part, lines: List<List<Word>> }

// A word is mended when fragments have supplied all of its letters.
pub type Remains = broken(Gap) | mended(Text)

// Every letter that survived before is still there, at the same end of the word.
pub spec fn Remains.keeps_letters_of(self, earlier: Remains) -> Bool {
  match earlier {
    :mended(_) => self == earlier
    :broken(was) => match self {
      :broken(gap) => gap.head.starts_with(was.head) and gap.tail.ends_with(was.tail)
      :mended(word) => word.starts_with(was.head) and word.ends_with(was.tail)
    }
  }
}

// The word is the one that the fragments spell, or else it would be accepted in the gap.
pub spec fn Remains.bears_out(self, word: Str) -> Bool {
  match self {
    :broken(gap) => gap.admits_word(word)
    :mended(found) => found == word
  }
}

pub data Damage { question: Question, remains: Remains }

pub data Evidence { passages: List<Passage> = [], damage: Map<GapId, Damage> = Map() }

// Every earlier passage is as it was, and every damaged word still has the letters that it had.
pub spec fn Evidence.keeps_letters_of(self, earlier: Evidence) -> Bool {
  @passages.size >= earlier.passages.size
    and @passages[..earlier.passages.size] == earlier.passages
    and every id, damage in earlier.damage {
      @damage.get(id) is some(now) and now.remains.keeps_letters_of(damage.remains)
    }
}

pub fn Evidence.has(self, floor: Floor, part: Part) -> Bool {
  @passages.any(passage => passage.floor == floor and passage.part == part)
}

// For an id that came from this evidence.
pub fn Evidence.damage_at(self, id: GapId) -> Damage {
  @damage.get(id) else panic("the gap has been uncovered")
}

// Returns none unless the gap has been uncovered and still lacks letters.
pub fn Evidence.open_gap(self, id: GapId) -> Gap? {
  damage = try @damage.get(id)
  if damage.remains is :broken(gap) { gap } else { none }
}

// The uncovered gaps, mended or not, in the order of the site plan.
pub fn Evidence.gap_ids(self) -> List<GapId> {
  claim every j in 0..result.size, i in 0..j { result[i] != result[j] }

  @damage.keys().sorted_by(id => (id.floor.number(), Int(id.letter)))
}

pub fn Evidence.gaps_on(self, floor: Floor) -> List<GapId> {
  @gap_ids().filter(id => id.floor == floor)
}

// All of the word's letters are in the floor, and this is what they spell.
pub spec fn Evidence.spells(self, word: Word, text: Text) -> Bool {
  match word {
    :intact(letters) => letters == text
    :damaged(id) => @damage.get(id) is some(found) and found.remains == :mended(text)
  }
}

// Returns none for a word that has lost any letter, whatever has been guessed about it.
pub fn Evidence.surviving(self, word: Word) -> Text? {
  claim every text: Text { (result == text) == @spells(word, text) }

  match word {
    :intact(text) => text
    :damaged(id) => if @damage.get(id)?.remains is some(:mended(text)) { text } else { none }
  }
}

// Returns none for a line that's still buried, or that doesn't exist.
pub fn Evidence.line_at(self, id: LineId) -> List<Word>? {
  lines = @passages.filter(passage => passage.floor == id.floor).flat_map(passage => passage.lines)
  lines.get(id.number - 1)
}

// Returns none if any of the line's words has lost a letter.
pub fn Evidence.wording(self, line: [Word]) -> List<Text>? {
  claim (result is not none) == every word in line { @surviving(word) is not none }
  claim if result is some(words) {
    words.size == line.size and every at, text in words { @spells(line[at], text) }
  }

  var words = List<Text>()
  for word in line { words.push(try @surviving(word)) }
  words
}

// The surviving words on each side of a place, as far as the line's end or the next gap. They're
// in the order they're read.
pub data Context { before: List<Text>, after: List<Text> }

pub fn Evidence.context_in(self, line: [Word], at: Int) -> Context {
  claim every i, text in result.after { @spells(line[at + 1 + i], text) }
  claim every i, text in result.before { @spells(line[at - result.before.size + i], text) }

  // Neither side stops early.
  claim if line.get(at + 1 + result.after.size) is some(next) { @surviving(next) is none }
  claim if line.get(at - 1 - result.before.size) is some(next) { @surviving(next) is none }

  var before = List<Text>(), after = List<Text>()
  for word in reverse line[..at] { before.insert(0, @surviving(word) else break) }
  for word in line[at + 1..] { after.push(@surviving(word) else break) }
  Context { before, after }
}

pub fn Evidence.context_of(self, id: GapId) -> Context {
  for passage in @passages {
    for line in passage.lines {
      if line.find(:damaged(id)) is some(at) { return @context_in(line, at) }
    }
  }

  panic("the gap has been uncovered")
}

// The word can be read on this floor with no letter guessed.
pub spec fn Evidence.attests(self, floor: Floor, text: Text) -> Bool {
  any passage in @passages {
    passage.floor == floor and any line in passage.lines {
      any word in line { @spells(word, text) }
    }
  }
}

// In how many places on this floor the word can be read with no letter guessed.
pub spec fn Evidence.times_attested(self, floor: Floor, text: Text) -> Int {
  @times_on(@passages, floor, text)
}

spec fn Evidence.times_on(self, passages: [Passage], floor: Floor, text: Text) -> Int {
  passages.sum(passage => if passage.floor == floor { @times_in(passage.lines, text) } else { 0 })
}

spec fn Evidence.times_in(self, lines: [List<Word>], text: Text) -> Int {
  lines.sum(line => line.count(word => @spells(word, text)))
}

pub data Sighting { floor: Floor, word: Text, context: Context }

spec fn times_seen(sightings: [Sighting], floor: Floor, text: Text) -> Int {
  sightings.count(sighting => sighting.floor == floor and sighting.word == text)
}

// Every word that survives whole.
pub fn Evidence.sightings(self) -> List<Sighting> {
  claim every sighting in result { @attests(sighting.floor, sighting.word) }
  claim every floor: Floor, text: Text {
    times_seen(result, floor, text) == @times_attested(floor, text)
  }

  var found = List<Sighting>()
  for passage_at, passage in @passages {
    for line_at, line in passage.lines {
      invariant every floor: Floor, text: Text {
        times_seen(found, floor, text)
          == @times_on(@passages[..passage_at], floor, text)
            + if passage.floor == floor { @times_in(passage.lines[..line_at], text) } else { 0 }
      }

      spec earlier = found
      for at, word in line {
        invariant every floor: Floor, text: Text {
          times_seen(found, floor, text)
            == times_seen(earlier, floor, text)
              + if passage.floor == floor {
                line[..at].count(each => @spells(each, text))
              } else {
                0
              }
        }

        letters = @surviving(word) else continue
        found.push(Sighting { floor: passage.floor, word: letters, context: @context_in(line, at) })
      }
    }
  }

  found
}
