// The exact replies that tell a gap's clue, in a winter's report or for `clue`.
import ../playing { play }

test "a mended gap's entry ends with its clue, if it has one" {
  expect not play("brush 1, brush 1, <end season>").contains("clue")
  expect play("brush 1, brush 1, <end season>, <end season>").contains("""
      1a  The last pieces turn up, and the word is HECATE.

      1b  The last pieces turn up, and the word is PRIESTS.
          Dr. Quarrie: PR[IESTS] is confirmed, +5.
          Its clue was line 1.5: WE BROUGHT THE HOLY FIRE IN A JAR

    Reputations:
    """)
}

test "a clue that's still buried is neither numbered nor quoted" {
  expect play("brush 2, <end season>, 2a silver, <end season>").contains("""
      2a  The last pieces turn up, and the word is SILVER.
          Dr. Quarrie: [SILV]ER is confirmed, +4.
          Your pencilled [SILV]ER is rubbed out, unpublished.
          Its clue is still under the soil.

      2b
    """)
}

const too_soon = "It's too soon for that."
const no_clue = "That gap has no clue."
const under_the_soil = "Its clue is still under the soil."
const holy_fire = "Its clue was line 1.5: WE BROUGHT THE HOLY FIRE IN A JAR"
const miners = "Its clue was line 3.2: PHILO AND HIS MINERS MUST RINSE FIRST"

test "asking for a clue takes exactly one gap, which has to be uncovered" {
  expect play("brush 1, {each("clue", "clue 1", "clue 1a 1b", "clue 1.5", "clue all")}")
    == "Which gap? Give its floor and its letter, as in 1a."
  expect play(each("clue 1b", "brush 1, clue 1c", "brush 1, <end season>, <end season>, clue 2a"))
    == "No such gap has been uncovered."
}

test "it's too soon to ask about a gap that can still be published, whether or not it has a clue" {
  before = each("brush 1", "brush 1, brush 1", "brush 1, brush 1, <end season>")
  expect play("{before}, clue {each("1a", "1b")}") == too_soon
}

test "a mended gap's clue is told as often as it's asked for, once that line is uncovered" {
  mended = "brush 2, <end season>, <end season>"
  expect play("{mended}, clue 2a") == under_the_soil
  expect play("{mended}, clue 2b") == no_clue
  expect play("{mended}, clue 2a, brush 3, {each("clue 2a", "clue 2a, CLUE 2A")}") == miners
  expect play("{mended}, brush 3, clue 3a") == too_soon
  expect play("brush 1, <end season>, <end season>, clue 1b") == under_the_soil
  expect play("brush 1, <end season>, <end season>, brush 1, clue 1b") == holy_fire
}

test "asking for a clue takes no day" {
  expect play("brush 1, clue 1a, clue 1b, map").starts_with("Season 1 of 3, with 4 days")
}

test "a clue is told as soon as a fragment embarrasses my published word" {
  printed = "brush 1, brush 1, 1b pirates, publish 1b"
  expect play("{printed}, clue 1b") == too_soon
  expect play("{printed}, <end season>, {each("CLUE 1B", "clue 1b, clue 1b")}") == holy_fire
  expect play("{printed}, <end season>, clue 1a") == too_soon
  expect play("{printed}, <end season>, clue 1b, journal").ends_with("you -7, Dr. Quarrie 0.")
}

test "an embarrassed word's clue has to be uncovered before it's told" {
  embarrassed = "brush 1, 1b pirates, publish 1b, <end season>"
  expect play("{embarrassed}, clue 1b") == under_the_soil
  expect play("{embarrassed}, clue 1b, brush 1, clue 1b") == holy_fire
}

test "an embarrassed word's gap may have no clue" {
  expect play("brush 1, brush 1, 1a nereus, 1b priests, publish all, <end season>, clue 1a")
    == no_clue
}

test "it's too soon to ask while my published word stands, right or wrong" {
  expect play("brush 1, brush 1, 1a nereus, 1b priests, publish all, <end season>, clue 1b")
    == too_soon
  standing = "brush 2, brush 3, 2a copper, publish 2a, <end season>"
  expect play("{standing}, clue 2a") == too_soon
  expect play("{standing}, <end season>, clue 2a") == miners
}

test "neither a pencilled word nor one of hers earns a clue by being contradicted" {
  years = "<to season 2>, brush 4, brush 4, brush 6, 4a guard, <end season>"
  expect play(years)
    .contains("[GUARD] is an embarrassment, -5.\n      Your pencilled [GUARD] is rubbed out")
  expect play("{years}, clue 4a") == too_soon
}

test "an embarrassed word that has a footnote gets no answer until its gap is mended" {
  (brushed, id, word, line, reply) = each(
    ("brush 1, brush 1", "1b", "pirates", each("1.5", "1.2"), holy_fire),
    ("brush 1", "1b", "pirates", "1.2", under_the_soil),
    ("brush 1", "1a", "nereus", "1.2", no_clue),
  )
  fallen = "{brushed}, {id} {word}, cite {id} {line}, publish {id}, <end season>"
  expect play(fallen).contains("Footnote {line} falls with the word")
  expect play("{fallen}, clue {id}") == too_soon
  expect play("{fallen}, <end season>, clue {id}") == reply
}

test "a footnote on another gap doesn't hold a clue back, even if it cites that line" {
  expect play(
    "brush 1, brush 1, 1a hecate, cite 1a 1.5, 1b pirates, publish all, <end season>, clue 1b"
  ) == holy_fire
}
