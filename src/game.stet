// The whole state of play. Guesses are kept beside the dig, and never in it.
import ./dig { Dig }
import ./floors { Floor, GapId, Part }
import ./gap { Gap, Restoration }

pub type Game { pub readonly dig: Dig, pub readonly drafts: Map<GapId, Restoration> = Map() }
  // Each pencilled restoration has passed the test of its own gap, as that gap is now.
  claim every id, draft in @drafts { @dig.evidence.open_gap(id) == draft.gap }

pub fn Game.new(seed: Int) -> Game { Game { dig: Dig(seed) } }

pub fn Game.brush(edit self, floor: Floor) -> Part { @dig.brush(floor) }

pub type NotOpen = not_uncovered | mended

pub fn Game.gap_at(self, id: GapId) -> Gap {
  claim if succeeds { @dig.evidence.open_gap(id) == result }

  if not @dig.evidence.damage.has(id) { fail NotOpen.not_uncovered }
  @dig.evidence.open_gap(id) else fail NotOpen.mended
}

// Pencils the letters in, in place of any earlier draft.
pub fn Game.restore(edit self, id: GapId, letters: Str) -> Restoration {
  claim identical(@dig, old @dig)
  claim if fails { identical(self, old self) }
  claim if succeeds { result.letters == letters and @drafts.get(id) == result }

  draft = @gap_at(id).restore(letters)
  @drafts[id] = draft
  draft
}

// The other gaps in which somebody has restored this word.
pub fn Game.also_guessed_at(self, word: Str, id: GapId) -> List<GapId> {
  @dig.evidence.gap_ids().filter(other => other != id and @drafts.get(other)?.word() == word)
}

// Returns false if there was no draft.
pub fn Game.erase(edit self, id: GapId) -> Bool {
  claim identical(@dig, old @dig) and not @drafts.has(id)

  @drafts.swap_remove(id) is not none
}
