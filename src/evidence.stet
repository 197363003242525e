// What has been uncovered. It has no place for a guess, or for anything that's still buried.
import ./floors { Floor, GapId, Part }
import ./gap { Gap }
import ./questions { Question }

pub type Word = intact(Text) | damaged(GapId)

pub data Passage { floor: Floor, part: Part, lines: List<List<Word>> }

// A word is mended when fragments have supplied all of its letters.
pub type Remains = broken(Gap) | mended(Text)

pub data Damage { question: Question, remains: Remains }

pub data Evidence { passages: List<Passage> = [], damage: Map<GapId, Damage> = Map() }

pub fn Evidence.has(self, floor: Floor, part: Part) -> Bool {
  @passages.any(passage => passage.floor == floor and passage.part == part)
}

// For an id that came from this evidence.
pub fn Evidence.damage_at(self, id: GapId) -> Damage {
  @damage.get(id) else panic("the gap has been uncovered")
}

// Returns none unless the gap has been uncovered and still lacks letters.
pub fn Evidence.open_gap(self, id: GapId) -> Gap? {
  damage = try @damage.get(id)
  if damage.remains is :broken(gap) { gap } else { none }
}

// The uncovered gaps, mended or not, in the order of the site plan.
pub fn Evidence.gap_ids(self) -> List<GapId> {
  @damage.keys().sorted_by(id => (id.floor.number(), Int(id.letter)))
}

pub fn Evidence.gaps_on(self, floor: Floor) -> List<GapId> {
  @gap_ids().filter(id => id.floor == floor)
}
