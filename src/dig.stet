// The excavation, which is the only way for anything buried to become evidence.
import random
import ./buried
import ./evidence { Damage, Evidence, Passage, Remains, Word }
import ./floors { Floor, GapId, LineId, Part, Season, seasons }
import ./gap { Fragment, Gap }
import ./letters { stroke_of }
import ./questions { Question }

// One fewer than it takes to clear a season's three panels and three borders.
pub const days_per_season = 5

pub type Dig {
  seed: Int,
  pub readonly evidence: Evidence = Evidence {},
  pub readonly season: Season = 1,
  pub readonly days_left: Size = days_per_season,
  pub readonly is_finished: Bool = false,
}

pub fn Dig.new(seed: Int) -> Dig { Dig { seed } }

pub type CannotBrush = not_opened | already_clear | no_days_left

// A stroke survives only at an edge where it leaves a rival reading standing. Otherwise it would
// settle most gaps by itself, and there'd be no need to read the other floors.
fn fresh_gap(seed: Int, question: Question) -> Gap {
  word = buried.true_word(seed, question)
  for stroke in [stroke_of(word[0], :left), stroke_of(word[word.size - 1], :right)] {
    gap = Gap { space: question.space(), strokes: [stroke] }
    if question.readings().count(reading => gap.fit(reading.word) is not none) > 1 { return gap }
  }

  Gap { space: question.space() }
}

// Returns the passage as it's first seen, and the damage in it.
fn unearth(seed: Int, floor: Floor, part: Part) -> (Passage, List<(GapId, Damage)>) {
  var lines = List<List<Word>>(), holes = List<(GapId, Damage)>()
  for laid_line in buried.lines(seed, floor, part) {
    var line = List<Word>()
    for laid in laid_line {
      match laid {
        :word(word) => line.push(:intact(word))
        :hole(question) => {
          id = GapId { floor, letter: Char(u8('a' + holes.size)) }
          holes.push((id, Damage { question, remains: :broken(fresh_gap(seed, question)) }))
          line.push(:damaged(id))
        }
      }
    }

    lines.push(line)
  }

  (Passage { floor, part, lines }, holes)
}

// Spends a day on the floor's panel or, once that's clear, on its border.
pub fn Dig.brush(edit self, floor: Floor) {
  // Brushing only adds to the evidence.
  claim if fails { identical(self, old self) }
  claim if succeeds {
    @evidence.passages[..@evidence.passages.size - 1] == old @evidence.passages
  }

  claim every id, damage in old @evidence.damage { @evidence.damage.get(id) == damage }

  if floor.season > @season { fail CannotBrush.not_opened }
  if @evidence.has(floor, :border) { fail CannotBrush.already_clear }
  if @days_left == 0 { fail CannotBrush.no_days_left }

  part: Part = if @evidence.has(floor, :panel) { :border } else { :panel }
  (passage, holes) = unearth(@seed, floor, part)
  @days_left -= 1
  @evidence.passages.push(passage)
  for (id, damage) in holes {
    if @evidence.damage.has(id) { panic("only panels have holes, and each is brushed once") }
    @evidence.damage[id] = damage
  }
}

// The first fragment of a word has a third of its letters, and joins either edge.
fn first_fragment(seed: Int, id: GapId, missing: Str) -> Fragment {
  claim result.letters.size <= missing.size / 3
  claim match result.side {
    :left => missing.starts_with(result.letters)
    :right => missing.ends_with(result.letters)
  }

  var rng = random.stream(seed, id.floor.number() * 256 + Int(id.letter))
  size = missing.size / 3
  if rng.chance(0.5) {
    Fragment { side: :left, letters: missing.first_bytes(size) }
  } else {
    Fragment { side: :right, letters: missing.last_bytes(size) }
  }
}

// The letters that turned up for a gap. They join one edge, or fill the hole.
pub data Find { id: GapId, letters: Text }

spec fn is_true_to(seed: Int, damage: Damage) -> Bool {
  damage.remains.bears_out(buried.true_word(seed, damage.question))
}

fn sieve(seed: Int, id: GapId, damage: Damage, is_last: Bool) -> (Find, Remains)? {
  claim if result is some((_, remains)) { remains.keeps_letters_of(damage.remains) }
  claim if result is some((_, remains)) and is_true_to(seed, damage) {
    remains.bears_out(buried.true_word(seed, damage.question))
  }

  :broken(gap) = damage.remains else return none
  word = buried.true_word(seed, damage.question)
  missing = gap.missing_from(word) else panic("surviving letters come from the true word")
  if is_last or missing != word { return (Find { id, letters: missing }, :mended(word)) }

  fragment = first_fragment(seed, id, missing)
  (Find { id, letters: fragment.letters }, :broken(gap.joined(fragment)))
}

// Ends the season by sieving the spoil from the floors that have been brushed. Each gap gets a
// fragment in its first winter, and the rest in the next one, or in the last.
pub fn Dig.winter(edit self) -> List<Find> {
  require not @is_finished

  // No find alters a surviving letter.
  claim @evidence.passages == old @evidence.passages
  claim every id, damage in old @evidence.damage {
    @evidence.damage.get(id) is some(now) and now.remains.keeps_letters_of(damage.remains)
  }

  // If the word that was really there fitted its gap, it still does, or the fragments spell it.
  claim every id, damage in old @evidence.damage {
    @evidence.damage.get(id) is some(now)
      and if is_true_to(@seed, damage) { is_true_to(@seed, now) }
  }

  is_last = @season == seasons
  var finds = List<Find>()
  for id, edit damage in @evidence.damage {
    (find, remains) = sieve(@seed, id, damage, is_last) else continue
    damage.remains = remains
    finds.push(find)
  }

  if is_last {
    @is_finished = true
    @days_left = 0
  } else {
    @season += 1
    @days_left = days_per_season
  }

  finds.sorted_by(find => find.id.label())
}

// The line that hints at a gap's word, which may still be buried. Half the gaps have none.
pub type Clue = no_clue | at(LineId)

// Tells an uncovered gap's clue, however early that is. So the limits in package.stet keep it from
// all but the game, which decides when the player may be told.
pub fn Dig.secret_clue(self, id: GapId) -> Clue {
  claim match result {
    :no_clue => buried.clue_line(@evidence.damage_at(id).question) is none
    :at(line) => buried.clue_line(@evidence.damage_at(id).question) == line
  }

  if buried.clue_line(@evidence.damage_at(id).question) is some(line) {
    :at(line)
  } else {
    :no_clue
  }
}

// Any code may know a mended gap's clue. Returns none until the gap is mended.
pub fn Dig.clue_if_mended(self, id: GapId) -> Clue? {
  claim if @evidence.damage.get(id) is some(damage) and damage.remains is :mended(_) {
    result == @secret_clue(id)
  } else {
    result is none
  }

  damage = try @evidence.damage.get(id)
  if damage.remains is :mended(_) { @secret_clue(id) } else { none }
}
