// What has been uncovered. It has no place for a guess, or for anything that's still buried.
import ./floors { Floor, GapId, Part }
import ./gap { Gap }
import ./questions { Question }

pub type Word = intact(Text) | damaged(GapId)

pub data Passage { floor: Floor, part: Part, lines: List<List<Word>> }

// A word is mended when fragments have supplied all of its letters.
pub type Remains = broken(Gap) | mended(Text)

// Every letter that survived before is still there, at the same end of the word.
pub spec fn Remains.keeps_letters_of(self, earlier: Remains) -> Bool {
  match earlier {
    :mended(_) => self == earlier
    :broken(was) => match self {
      :broken(gap) => gap.head.starts_with(was.head) and gap.tail.ends_with(was.tail)
      :mended(word) => word.starts_with(was.head) and word.ends_with(was.tail)
    }
  }
}

pub data Damage { question: Question, remains: Remains }

pub data Evidence { passages: List<Passage> = [], damage: Map<GapId, Damage> = Map() }

// Every earlier passage is as it was, and every damaged word still has the letters that it had.
pub spec fn Evidence.keeps_letters_of(self, earlier: Evidence) -> Bool {
  @passages.size >= earlier.passages.size
    and @passages[..earlier.passages.size] == earlier.passages
    and every id, damage in earlier.damage {
      @damage.get(id) is some(now) and now.remains.keeps_letters_of(damage.remains)
    }
}

pub fn Evidence.has(self, floor: Floor, part: Part) -> Bool {
  @passages.any(passage => passage.floor == floor and passage.part == part)
}

// For an id that came from this evidence.
pub fn Evidence.damage_at(self, id: GapId) -> Damage {
  @damage.get(id) else panic("the gap has been uncovered")
}

// Returns none unless the gap has been uncovered and still lacks letters.
pub fn Evidence.open_gap(self, id: GapId) -> Gap? {
  damage = try @damage.get(id)
  if damage.remains is :broken(gap) { gap } else { none }
}

// The uncovered gaps, mended or not, in the order of the site plan.
pub fn Evidence.gap_ids(self) -> List<GapId> {
  @damage.keys().sorted_by(id => (id.floor.number(), Int(id.letter)))
}

pub fn Evidence.gaps_on(self, floor: Floor) -> List<GapId> {
  @gap_ids().filter(id => id.floor == floor)
}

// All of the word's letters are in the floor, and this is what they spell.
pub spec fn Evidence.spells(self, word: Word, text: Text) -> Bool {
  match word {
    :intact(letters) => letters == text
    :damaged(id) => @damage.get(id) is some(found) and found.remains == :mended(text)
  }
}

// Returns none for a word that has lost any letter, whatever has been guessed about it.
pub fn Evidence.surviving(self, word: Word) -> Text? {
  claim every text: Text { (result == text) == @spells(word, text) }

  match word {
    :intact(text) => text
    :damaged(id) => if @damage.get(id)?.remains is some(:mended(text)) { text } else { none }
  }
}

// The surviving words on each side of a place, as far as the line's end or the next gap. They're
// in the order they're read.
pub data Context { before: List<Text>, after: List<Text> }

pub fn Evidence.context_in(self, line: [Word], at: Int) -> Context {
  var before = List<Text>(), after = List<Text>()
  for word in reverse line[..at] { before.insert(0, @surviving(word) else break) }
  for word in line[at + 1..] { after.push(@surviving(word) else break) }
  Context { before, after }
}

pub fn Evidence.context_of(self, id: GapId) -> Context {
  for passage in @passages {
    for line in passage.lines {
      if line.find(:damaged(id)) is some(at) { return @context_in(line, at) }
    }
  }

  panic("the gap has been uncovered")
}

// The word can be read on this floor with no letter guessed.
pub spec fn Evidence.attests(self, floor: Floor, text: Text) -> Bool {
  any passage in @passages {
    passage.floor == floor and any line in passage.lines {
      any word in line { @spells(word, text) }
    }
  }
}

pub data Sighting { floor: Floor, word: Text, context: Context }

// Every word that survives whole.
pub fn Evidence.sightings(self) -> List<Sighting> {
  claim every sighting in result { @attests(sighting.floor, sighting.word) }

  var found = List<Sighting>()
  for passage in @passages {
    for line in passage.lines {
      for at, word in line {
        text = @surviving(word) else continue
        found.push(Sighting { floor: passage.floor, word: text, context: @context_in(line, at) })
      }
    }
  }

  found
}
