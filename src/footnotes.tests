// The exact replies about clues and footnotes.
import ./playing { play }

test "a mended gap's entry ends with its clue, if it has one" {
  expect not play("brush 1, brush 1, <end season>").contains("clue")
  expect play("brush 1, brush 1, <end season>, <end season>").contains("""
      1a  The last pieces turn up, and the word is HECATE.

      1b  The last pieces turn up, and the word is PRIESTS.
          Dr. Quarrie: PR[IESTS] is confirmed, +5.
          Its clue was line 1.5: WE BROUGHT THE HOLY FIRE IN A JAR

    Reputations:
    """)
}

test "a clue that's still buried is neither numbered nor quoted" {
  expect play("brush 2, <end season>, 2a silver, <end season>").contains("""
      2a  The last pieces turn up, and the word is SILVER.
          Dr. Quarrie: [SILV]ER is confirmed, +4.
          Your pencilled [SILV]ER is rubbed out, unpublished.
          Its clue is still under the soil.

      2b
    """)
}

test "she copies out a cited line, and makes the same remark whether or not it's the clue" {
  (line, text) =
    each(("1.2", "WHO SENT DOLPHINS TO LEAD US HERE"), ("1.5", "WE BROUGHT THE HOLY FIRE IN A JAR"))
  expect play("brush 1, brush 1, 1b priests, CITE 1B {line}") == """
    Dr. Quarrie copies out line {line}: {text}

    "I fail to see the connection, but it's your footnote."

    [PRIESTS] has a footnote, which doubles its stake.
    """
}

test "a footnote replaces the one before, is shown on the floor and takes no day" {
  cited = "brush 1, brush 1, 1b priests, cite 1b 1.2, cite 1b 1.5"
  expect play("{cited}, look 1")
    .ends_with("25 stones wide.\n      In pencil: [PRIESTS], citing 1.5")
  expect play("{cited}, map").starts_with("Season 1 of 3, with 3 days")
}

const only_a_parallel = "\"That's only a parallel, and I have it on file.\""

test "a gap that's buried, mended, in print or blank is refused before its line is looked for" {
  (before, reply) = each(
    ("map", "No such gap has been uncovered."),
    (
      "brush 1, <end season>, <end season>",
      "Fragments have filled that gap, so there's nothing left to guess.",
    ),
    (
      "brush 1, 1b priests, publish 1b",
      "Your reading of that gap is in print, and you'll have to live with it.",
    ),
    ("brush 1, 1a hecate", "Nothing is pencilled there."),
  )
  expect play("{before}, cite 1b {each("1.2", "1.3", "1.9")}") == reply
  expect play("{before}, cite 1b 1.10") == "Give the gap and a line's number, as in 'cite 1a 1.2'."
}

test "a refused line is explained, and leaves the earlier footnote" {
  (line, reply) = each(
    (each("1.5", "1.9", "3.2", "9.1"), "No such line has been uncovered."),
    (
      each("1.1", "1.3", "2.1"),
      "\"That line has a hole in it, and I won't have a guess in a footnote.\"",
    ),
    ("2.5", only_a_parallel),
  )
  before = "brush 1, brush 2, brush 2, 1a hecate, publish 1a, 1b pirates, cite 1b 1.2"
  expect play("{before}, cite 1b {line}") == reply
  expect play("{before}, cite 1b {line}, look 1") == play("{before}, look 1")
}

test "a line with a hole is refused for that, even if it has the word too" {
  expect play("<to season 2>, brush 4, brush 5, 4a watch, cite 4a 5.3").contains("has a hole in it")
}

test "a mended line can be cited, unless it has the word" {
  mended = "brush 2, <end season>, <end season>, brush 3"
  expect play("{mended}, 3b lot, cite 3b 2.4") == only_a_parallel
  expect play("{mended}, 3a people, cite 3a 2.1")
    .starts_with("Dr. Quarrie copies out line 2.1: PHILO MADE HIS FORTUNE IN SILVER\n")
}

test "only the whole word makes a parallel, though fragments have supplied part of it" {
  expect play("<to season 2>, brush 4, 4a lands, cite 4a 4.3").contains("THE ISLANDS\n")
  expect play("brush 1, brush 2, <end season>, 1a cate, cite 1a 2.3") == only_a_parallel
}

test "a footnote goes with its word" {
  cited = "brush 1, 1b pirates, cite 1b 1.2"
  expect play("{cited}, 1b priests").ends_with("in print.\n\nThe old footnote is rubbed out.")
  then =
    each("1b priests", "1b priests, 1b pirates", "erase 1b, 1b pirates", "<end season>, 1b priests")
  expect not play("{cited}, {then}, look 1").contains("citing")
  expect play("brush 1, 1b pirates, 1b priests").ends_with("in print.")
}

test "a footnote stays through a refused word, the same word and a winter" {
  cited = "brush 1, 1b priests, cite 1b 1.4"
  expect play("{cited}, 1b [priests]").ends_with("in print.")
  expect play("{cited}, 1b ox, 1b [priests], look 1").contains("In pencil: [PRIESTS], citing 1.4")
  expect play("{cited}, <end season>, {each("map", "1b iests", "1b pirates")}, look 1")
    .contains("In pencil: PR[IESTS], citing 1.4")
}

test "a footnote is printed with its word, and waits" {
  printed = "brush 1, brush 1, 1b priests, cite 1b 1.5, publish 1b"
  expect play(printed)
    == "[PRIESTS] goes to the printer for 1b, citing 1.5, with 14 points at stake."
  expect play("{printed}, cite 1b 1.6, erase 1b, journal") == """
    Proceedings of the Halcyra Antiquarian Society

      1b  You: [PRIESTS] stands so far, with 7 at stake.
          Footnote 1.5 waits, with 7 at stake.

    Reputations: you 0 (14 at stake), Dr. Quarrie 0.
    """
  expect play("{printed}, look 1").ends_with("""
      1b  25 stones wide.
          You: [PRIESTS] stands so far, with 7 at stake.
          Footnote 1.5 waits, with 7 at stake.
    """)
}

test "a footnote stakes the letters that are in brackets on the day of printing" {
  cited = "brush 1, 1b priests, cite 1b 1.4, 1a nereus, cite 1a 1.2"
  expect play("{cited}, <end season>, 1a hecate, publish all") == """
    HE[CATE] goes to the printer for 1a, with 4 points at stake.
    PR[IESTS] goes to the printer for 1b, citing 1.4, with 10 points at stake.
    """
}

// 1a has no clue, 1b has the right clue for the wrong word, and 3.2 is the clue to 2a but not to
// 3a.
const four_footnotes = "brush 1, brush 1, brush 2, brush 3, 1a hecate, cite 1a 1.2, 1b pirates,"
  + " cite 1b 1.5, 2a silver, cite 2a 3.2, 3a people, cite 3a 3.2, publish all"

test "a footnote falls as soon as its word is embarrassed, even if it's the clue" {
  reply = play("{four_footnotes}, <end season>")
  expect reply.contains("""
      1a  A fragment with HE on it joins the edge: HE[...]
          You: [HECATE] stands so far, with 6 at stake.
          Footnote 1.2 waits, with 6 at stake.
          Dr. Quarrie: [HECATE] stands so far, with 6 at stake.

      1b  A fragment with PR on it joins the edge: PR[...]
          You: [PIRATES] is an embarrassment, -7.
          Footnote 1.5 falls with the word, -7.
    """)
  expect reply.contains("Reputations: you -14 (36 at stake), Dr. Quarrie 0 (18 at stake).")
}

test "a confirmed word's footnote is upheld only if it's the clue to that gap" {
  expect play("{four_footnotes}, <end season>, <end season>").contains("""
      1a  The last pieces turn up, and the word is HECATE.
          You: [HECATE] is confirmed, +6.
          Footnote 1.2 is beside the point, -6.
          Dr. Quarrie: [HECATE] is confirmed, +6.

      1b  The last pieces turn up, and the word is PRIESTS.
          Dr. Quarrie: PR[IESTS] is confirmed, +5.
          Its clue was line 1.5: WE BROUGHT THE HOLY FIRE IN A JAR

      2a  The last pieces turn up, and the word is SILVER.
          You: [SILVER] is confirmed, +6.
          Footnote 3.2 is upheld, +6.
          Dr. Quarrie: [SILV]ER is confirmed, +4.
          Its clue was line 3.2: PHILO AND HIS MINERS MUST RINSE FIRST

      2b  The last pieces turn up, and the word is LOT.
          Dr. Quarrie: [LOT] is confirmed, +3.

      3a  The last pieces turn up, and the word is PEOPLE.
          You: [PEOPLE] is confirmed, +6.
          Footnote 3.2 is beside the point, -6.
          Dr. Quarrie: [PEOPLE] is confirmed, +6.
          Its clue is still under the soil.

      3b  The last pieces turn up, and the word is LOT.
          Dr. Quarrie: [LOT] is confirmed, +3.

    Reputations: you -2, Dr. Quarrie 27.
    """)
  expect play("{four_footnotes}, <end season>, <end season>, journal").contains("""
      1b  You: [PIRATES] is an embarrassment, -7.
          Footnote 1.5 falls with the word, -7.
      1b  Dr. Quarrie: PR[IESTS] is confirmed, +5.
      2a  You: [SILVER] is confirmed, +6.
          Footnote 3.2 is upheld, +6.
    """)
}

const four_clues =
  "brush 1, brush 1, brush 3, brush 3, brush 2, 1b priests, cite 1b 1.5, 2a silver,"
    + " cite 2a 3.2, 3a people, cite 3a 3.4, publish all, <end season>, brush 4, brush 4, brush 6,"
    + " 4a wreck, cite 4a 4.5, 6a death"

test "a lead with five upheld footnotes convinces her, and one with four doesn't" {
  expect play("{four_clues}, cite 6a 4.3, publish all, <end season>, <end season>").ends_with("""
    Reputations: you 58, Dr. Quarrie 25.

    Dr. Quarrie shuts her card index. "You read them," she says. "As if somebody
    had meant something." That spring a book arrives, dedicated TO MY [FRIEND].
    """)
  expect play("{four_clues}, cite 6a 6.3, publish all, <end season>, <end season>").ends_with("""
    Reputations: you 48, Dr. Quarrie 25.

    "You've won," says Dr. Quarrie, "though I seldom heard why."
    """)
}

test "a last season that's dug to its last day offers no more brushing, and needs one winter" {
  dug = "{four_clues}, cite 6a 4.3, publish all, <end season>, brush 7, brush 7, brush 8, brush 8, brush 9"
  expect play(dug).ends_with("""
    The border is still buried, and this season has no days left to clear it.

    Season 3 of 3, with 0 days of digging left.
    """)
  expect play("{dug}, winter").ends_with("dedicated TO MY [FRIEND].")
}

test "five upheld footnotes are no use without the lead" {
  blunders = "1a herzes, cite 1a 1.2, 2b lzt, cite 2b 1.2, 3b lzt, cite 3b 1.2, 4b fevzr, cite 4b 1.2, 6b fevzr, cite 6b 1.2"
  reply = play("{four_clues}, cite 6a 4.3, {blunders}, publish all, <end season>, <end season>")
  expect reply.ends_with("for holding\nthe ruler.")
}

const too_soon = "It's too soon for that."
const no_clue = "That gap has no clue."
const under_the_soil = "Its clue is still under the soil."
const holy_fire = "Its clue was line 1.5: WE BROUGHT THE HOLY FIRE IN A JAR"
const miners = "Its clue was line 3.2: PHILO AND HIS MINERS MUST RINSE FIRST"

test "asking for a clue takes exactly one gap, which has to be uncovered" {
  expect play("brush 1, {each("clue", "clue 1", "clue 1a 1b", "clue 1.5", "clue all")}")
    == "Which gap? Give its floor and its letter, as in 1a."
  expect play(each("clue 1b", "brush 1, clue 1c", "brush 1, <end season>, <end season>, clue 2a"))
    == "No such gap has been uncovered."
}

test "it's too soon to ask about a gap that can still be published, whether or not it has a clue" {
  before = each("brush 1", "brush 1, brush 1", "brush 1, brush 1, <end season>")
  expect play("{before}, clue {each("1a", "1b")}") == too_soon
}

test "a mended gap's clue is told as often as it's asked for, once that line is uncovered" {
  mended = "brush 2, <end season>, <end season>"
  expect play("{mended}, clue 2a") == under_the_soil
  expect play("{mended}, clue 2b") == no_clue
  expect play("{mended}, clue 2a, brush 3, {each("clue 2a", "clue 2a, CLUE 2A")}") == miners
  expect play("{mended}, brush 3, clue 3a") == too_soon
  expect play("brush 1, <end season>, <end season>, clue 1b") == under_the_soil
  expect play("brush 1, <end season>, <end season>, brush 1, clue 1b") == holy_fire
}

test "asking for a clue takes no day, and brings back the warning about the pencil" {
  expect play("brush 1, clue 1a, clue 1b, map").starts_with("Season 1 of 3, with 4 days")
  expect play("brush 1, 1a hecate, winter, clue 1a, winter").starts_with("Still in pencil: 1a.")
}

test "a clue is told as soon as a fragment embarrasses my published word" {
  printed = "brush 1, brush 1, 1b pirates, publish 1b"
  expect play("{printed}, clue 1b") == too_soon
  expect play("{printed}, <end season>, {each("CLUE 1B", "clue 1b, clue 1b")}") == holy_fire
  expect play("{printed}, <end season>, clue 1a") == too_soon
  expect play("{printed}, <end season>, clue 1b, journal").ends_with("you -7, Dr. Quarrie 0.")
}

test "an embarrassed word's clue has to be uncovered before it's told" {
  embarrassed = "brush 1, 1b pirates, publish 1b, <end season>"
  expect play("{embarrassed}, clue 1b") == under_the_soil
  expect play("{embarrassed}, clue 1b, brush 1, clue 1b") == holy_fire
}

test "an embarrassed word's gap may have no clue" {
  expect play("brush 1, brush 1, 1a nereus, 1b priests, publish all, <end season>, clue 1a")
    == no_clue
}

test "it's too soon to ask while my published word stands, right or wrong" {
  expect play("brush 1, brush 1, 1a nereus, 1b priests, publish all, <end season>, clue 1b")
    == too_soon
  standing = "brush 2, brush 3, 2a copper, publish 2a, <end season>"
  expect play("{standing}, clue 2a") == too_soon
  expect play("{standing}, <end season>, clue 2a") == miners
}

test "neither a pencilled word nor one of hers earns a clue by being contradicted" {
  years = "<to season 2>, brush 4, brush 4, brush 6, 4a guard, <end season>"
  expect play(years)
    .contains("[GUARD] is an embarrassment, -5.\n      Your pencilled [GUARD] is rubbed out")
  expect play("{years}, clue 4a") == too_soon
}

test "an embarrassed word that has a footnote gets no answer until its gap is mended" {
  (brushed, id, word, line, reply) = each(
    ("brush 1, brush 1", "1b", "pirates", each("1.5", "1.2"), holy_fire),
    ("brush 1", "1b", "pirates", "1.2", under_the_soil),
    ("brush 1", "1a", "nereus", "1.2", no_clue),
  )
  fallen = "{brushed}, {id} {word}, cite {id} {line}, publish {id}, <end season>"
  expect play(fallen).contains("Footnote {line} falls with the word")
  expect play("{fallen}, clue {id}") == too_soon
  expect play("{fallen}, <end season>, clue {id}") == reply
}

test "a footnote on another gap doesn't hold a clue back, even if it cites that line" {
  expect play(
    "brush 1, brush 1, 1a hecate, cite 1a 1.5, 1b pirates, publish all, <end season>, clue 1b"
  ) == holy_fire
}
