import ./letters { is_lettering }

fn all_laid(seed: Int) -> List<Laid> {
  var laid = List<Laid>()
  for floor in Floor.all {
    for part in Part.all {
      for line in lines(seed, floor, part) { laid.extend(line) }
    }
  }

  laid
}

test "every floor is laid in capitals, and every question is asked" (seed: Int) {
  laid = all_laid(seed)
  expect laid.all(item => if item is :word(word) { is_lettering(word) } else { true })
  expect Question.all.all(question => laid.has(:hole(question)))
}

test "each reading is the true one in some town" {
  question = each(Question.all)
  expect Set.of(List.filled_by(40, seed => true_word(seed, question))).size == 3
}

// The floors and parts whose templates have one of these marks for the question.
fn places_marked(question: Question, marks: [Str]) -> List<(Floor, Part)> {
  var places = List<(Floor, Part)>()
  for floor in Floor.all {
    for part in Part.all {
      tokens = template(floor, part).words().list()
      if marks.any(mark => tokens.has("{mark}{question.name}")) { places.push((floor, part)) }
    }
  }

  places
}

test "a question's word or clue lies in the trenches of the season that first asks it" {
  question = each(Question.all)
  (asked_on, _) = places_marked(question, ["?"])[0]
  expect places_marked(question, ["=", "*"]).any(((floor, _)) => floor.season == asked_on.season)
}

test "a season's evidence needs no more than two of its three borders" {
  season = each(1..=3)
  places = Question.all.flat_map(question => places_marked(question, ["=", "*"]))
  expect places.count(((floor, part)) => floor.season == season and part == :border) <= 2
}

// If two readings shared a clue, a town could have a gap that can only be guessed.
test "a clue tells its question's readings apart, and names none of them" {
  question = each(Question.all.filter(question => not places_marked(question, ["*"]).is_empty()))
  clues = List.filled_by(readings_per_question, choice => copy clue(question, choice))
  expect Set.of(clues).size == readings_per_question
  for reading in question.readings() {
    expect clues.all(line => not line.words().has(reading.word))
  }
}

test "a question's clue is the whole of the line that's given for it" (seed: Int) {
  for question, id in clue_lines {
    laid = lines(seed, id.floor, :panel) + lines(seed, id.floor, :border)
    expect laid[id.number - 1]
      == clue(question, true_choice(seed, question)).words().map(word => Laid.word(word))
  }
}
