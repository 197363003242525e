// The exact replies to `brush`, `look`, `map` and `study`.
import ../playing { play, unwrapped }

test "a floor can be read only once it's been brushed" {
  expect not play("look 1").contains("THANKS")
  expect play("brush 1").contains("THANKS BE TO [..1a..]")
  expect not play("brush 1, look 1").contains("BREAD")
  expect play("brush 1, brush 1, look 1").contains("WE OFFER BREAD")
}

test "a floor's lines are numbered from the top of its panel on through its border" {
  expect play("brush 1, brush 2, brush 1, look 1") == """
    Floor 1: The Dolphin Court

    Two dolphins tow a boat full of very small, very seasick people.
      +~^~^~^~^~^~^~^~^~^~^~^~^~^~^~^~^~^~^~^~^~^~^~^~^~^~^~^~^~^~^+
      |                   THANKS BE TO [..1a..]                    | 1.1
      |             WHO SENT DOLPHINS TO LEAD US HERE              | 1.2
      |                 WHEN WE WERE ONLY [..1b..]                 | 1.3
      |                        LAID BY LOT                         | 1.4
      +~^~^~^~^~^~^~^~^~^~^~^~^~^~^~^~^~^~^~^~^~^~^~^~^~^~^~^~^~^~^+

    A band of waves, in which one fish is swimming the wrong way.
      +------------------------------------------------------------+
      |             WE BROUGHT THE HOLY FIRE IN A JAR              | 1.5
      |             EACH YEAR WE OFFER BREAD AND SALT              | 1.6
      +------------------------------------------------------------+

      1a  25 stones wide.
      1b  25 stones wide.
    """
}

test "the map shows how far each floor has got" {
  map = unwrapped(play("brush 1, brush 1, brush 2, map"))
  expect map.contains("Season 1 of 3, with 2 days")
  expect map.contains("Court clear") and map.contains("Philo border still buried")
  expect map.contains("Baths buried") and map.contains("opens in season 3")
}

test "a refused brushing says why" {
  expect play("brush 4") == "That trench won't be opened until season 2."
  expect play("brush 1, brush 1, brush 1") == "That floor is as clean as it will ever be."
}

const no_days_for_border =
  "The border is still buried, and this season has no days left to clear it."

test "a buried border isn't offered for brushing once the days are spent" {
  spent = "brush 1, brush 1, brush 2, brush 2, brush 3"
  expect play(spent)
    .ends_with("wide.\n\n{no_days_for_border}\n\nSeason 1 of 3, with 0 days of digging left.")
  expect play("{spent}, look 3").ends_with("wide.\n\n{no_days_for_border}")
  expect play("{spent}, <end season>, look 3").ends_with("Another 'brush 3' would clear it.")
}

test "a last season that's dug to its last day offers no more brushing" {
  expect play("<to season 3>, brush 7, brush 7, brush 8, brush 8, brush 9")
    .ends_with("{no_days_for_border}\n\nSeason 3 of 3, with 0 days of digging left.")
}

test "only an uncovered gap can be studied" {
  expect play("brush 1, 1a").contains("Gap 1a is 25 stones wide")
  expect play("brush 1, {each("study 2a", "study 1c", "2a pearls")}")
    == "No such gap has been uncovered."
}
