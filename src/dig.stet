// The excavation, which is the only way for anything buried to become evidence.
import ./buried
import ./evidence { Damage, Evidence, Passage, Word }
import ./floors { Floor, GapId, Part, Season }
import ./gap { Gap }
import ./letters { stroke_of }
import ./questions { Question }

// One fewer than it takes to clear a season's three panels and three borders.
pub const days_per_season = 5

pub type Dig {
  seed: Int,
  pub readonly evidence: Evidence = Evidence {},
  pub readonly season: Season = 1,
  pub readonly days_left: Size = days_per_season,
}

pub fn Dig.new(seed: Int) -> Dig { Dig { seed } }

pub type CannotBrush = not_opened | already_clear | no_days_left

fn fresh_gap(seed: Int, question: Question) -> Gap {
  word = buried.true_word(seed, question)
  side = buried.stroke_side(question)
  letter = if side == :left { word[0] } else { word[word.size - 1] }
  Gap { space: question.space(), strokes: [stroke_of(letter, side)] }
}

// Returns the passage as it's first seen, and the damage in it.
fn unearth(seed: Int, floor: Floor, part: Part) -> (Passage, List<(GapId, Damage)>) {
  var lines = List<List<Word>>(), holes = List<(GapId, Damage)>()
  for laid_line in buried.lines(seed, floor, part) {
    var line = List<Word>()
    for laid in laid_line {
      match laid {
        :word(word) => line.push(:intact(word))
        :hole(question) => {
          id = GapId { floor, letter: Char(u8('a' + holes.size)) }
          holes.push((id, Damage { question, remains: :broken(fresh_gap(seed, question)) }))
          line.push(:damaged(id))
        }
      }
    }

    lines.push(line)
  }

  (Passage { floor, part, lines }, holes)
}

// Spends a day on the floor's panel or, once that's clear, on its border.
pub fn Dig.brush(edit self, floor: Floor) -> Part {
  // Brushing only adds to the evidence.
  claim if fails { identical(self, old self) }
  claim if succeeds {
    @evidence.passages[..@evidence.passages.size - 1] == old @evidence.passages
  }

  claim every id, damage in old @evidence.damage { @evidence.damage.get(id) == damage }

  if floor.season > @season { fail CannotBrush.not_opened }
  if @evidence.has(floor, :border) { fail CannotBrush.already_clear }
  if @days_left == 0 { fail CannotBrush.no_days_left }

  part: Part = if @evidence.has(floor, :panel) { :border } else { :panel }
  (passage, holes) = unearth(@seed, floor, part)
  @days_left -= 1
  @evidence.passages.push(passage)
  for (id, damage) in holes {
    if @evidence.damage.has(id) { panic("only panels have holes, and each is brushed once") }
    @evidence.damage[id] = damage
  }

  part
}
