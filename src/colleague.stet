// How Dr. Quarrie reasons. She's given the evidence and nothing else, so neither the truth nor
// anybody's guess can sway her. She counts wording, and takes no notice of what it says.
import ./evidence { Context, Evidence, Sighting }
import ./floors { Floor, GapId }
import ./gap { Restoration }

// A surviving word, with those of its neighbors that also stand beside the gap in question.
pub data Parallel { floor: Floor, word: Text, shared: Context }

pub fn Parallel.words_shared(self) -> Int { @shared.before.size + @shared.after.size }

pub fn Parallel.phrase(self) -> Text { (@shared.before + [@word] + @shared.after).join(" ") }

// One shared word, such as THE, may be chance.
pub fn Parallel.is_stock_phrase(self) -> Bool { @words_shared() >= 2 }

// Both lists begin with these words, and then they differ or one of them ends.
spec fn is_common_start(words: [Text], a: [Text], b: [Text]) -> Bool {
  words.is_prefix_of(a)
    and words.is_prefix_of(b)
    and (words.size == a.size or words.size == b.size or a[words.size] != b[words.size])
}

fn common_start(a: [Text], b: [Text]) -> List<Text> {
  claim is_common_start(result, a, b)

  var common = List<Text>()
  for at, word in a {
    if b.get(at) != word { break }
    common.push(word)
  }

  common
}

fn compare(sighting: Sighting, beside_gap: Context) -> Parallel {
  claim result.floor == sighting.floor and result.word == sighting.word
  claim is_common_start(result.shared.after, sighting.context.after, beside_gap.after)
  claim is_common_start(
    result.shared.before.reversed(),
    sighting.context.before.reversed(),
    beside_gap.before.reversed(),
  )

  before = common_start(sighting.context.before.reversed(), beside_gap.before.reversed()).reversed()
  after = common_start(sighting.context.after, beside_gap.after)
  Parallel { floor: sighting.floor, word: sighting.word, shared: Context { before, after } }
}

fn all_parallels(evidence: Evidence, id: GapId) -> List<Parallel> {
  claim every parallel in result { evidence.attests(parallel.floor, parallel.word) }
  claim every floor: Floor, word: Text {
    result.count(found => found.floor == floor and found.word == word)
      == evidence.times_attested(floor, word)
  }

  beside_gap = evidence.context_of(id)
  evidence.sightings().map(sighting => compare(sighting, beside_gap))
}

// What other floors say in the same setting, whether or not it would fit this gap.
pub fn stock_phrases(evidence: Evidence, id: GapId) -> List<Parallel> {
  claim every parallel in result { evidence.attests(parallel.floor, parallel.word) }

  all_parallels(evidence, id).filter(parallel => parallel.is_stock_phrase())
}

// All that can be said for one reading.
pub data Case { restoration: Restoration, parallels: List<Parallel> }

pub fn Case.weight(self) -> Int {
  claim result == @points()

  @parallels.sum(parallel => 1 + parallel.words_shared())
}

// A point for each place, and another for each neighbor that it shares with the gap.
pub spec fn Case.points(self) -> Int {
  @parallels.size + @parallels.sum(place => place.shared.before.size + place.shared.after.size)
}

// Every parallel is the reading's own word, surviving whole on the floor that's cited.
pub spec fn is_founded(case: Case, evidence: Evidence) -> Bool {
  every parallel in case.parallels {
    parallel.word
        == case.restoration.gap.head + case.restoration.letters + case.restoration.gap.tail
      and evidence.attests(parallel.floor, parallel.word)
  }
}

// Each floor is cited once for every place where the reading's word survives on it.
pub spec fn is_complete(case: Case, evidence: Evidence) -> Bool {
  every floor: Floor {
    case.parallels.count(parallel => parallel.floor == floor)
      == evidence.times_attested(floor, case.restoration.word())
  }
}

pub fn case_for(evidence: Evidence, id: GapId, restoration: Restoration) -> Case {
  claim result.restoration == restoration and is_founded(result, evidence)
  claim is_complete(result, evidence)

  word = restoration.word()
  Case {
    restoration,
    parallels: all_parallels(evidence, id).filter(parallel => parallel.word == word),
  }
}

// The readings that she can think of and that fit, with the best supported first.
pub fn cases(evidence: Evidence, id: GapId) -> List<Case> {
  claim every case in result {
    evidence.open_gap(id) == case.restoration.gap and is_founded(case, evidence)
  }

  claim every case in result { is_complete(case, evidence) }
  claim every i in 0..result.size, j in i..result.size { result[i].points() >= result[j].points() }

  // None that fits is left out.
  claim if evidence.open_gap(id) is some(gap) {
    every known in evidence.damage_at(id).question.readings() {
      if gap.fit(known.word) is some(fitted) {
        any case in result { case.restoration == fitted }
      }
    }
  }

  gap = evidence.open_gap(id) else return []
  var found = List<Case>()
  for reading in evidence.damage_at(id).question.readings() {
    if gap.fit(reading.word) is some(fitted) { found.push(case_for(evidence, id, fitted)) }
  }

  found.sorted_by(case => -case.weight())
}

spec fn outweighs_the_rest(all: [Case], at: Int) -> Bool {
  0 <= at < all.size
    and every other, rival in all { other == at or rival.points() < all[at].points() }
}

// The reading that she'd put her name to. She won't choose between equals.
pub fn conviction(evidence: Evidence, id: GapId) -> Restoration? {
  claim if result is some(restoration) { evidence.open_gap(id) == restoration.gap }
  claim if cases(evidence, id) returns all {
    if result is some(restoration) {
      any at, case in all {
        case.restoration == restoration and outweighs_the_rest(all, at)
      }
    } else {
      every at in 0..all.size { not outweighs_the_rest(all, at) }
    }
  }

  ranked = cases(evidence, id)
  best = try ranked.first()
  if ranked.size > 1 and ranked[1].weight() == best.weight() { none } else { best.restoration }
}
