// The exact replies to `cite`, and what becomes of a footnote.
import ../playing { play }

test "she copies out a cited line, and makes the same remark whether or not it's the clue" {
  (line, text) =
    each(("1.2", "WHO SENT DOLPHINS TO LEAD US HERE"), ("1.5", "WE BROUGHT THE HOLY FIRE IN A JAR"))
  expect play("brush 1, brush 1, 1b priests, CITE 1B {line}") == """
    Dr. Quarrie copies out line {line}: {text}

    "I fail to see the connection, but it's your footnote."

    [PRIESTS] has a footnote, which doubles its stake.
    """
}

test "a footnote replaces the one before, is shown on the floor and takes no day" {
  cited = "brush 1, brush 1, 1b priests, cite 1b 1.2, cite 1b 1.5"
  expect play("{cited}, look 1")
    .ends_with("25 stones wide.\n      In pencil: [PRIESTS], citing 1.5")
  expect play("{cited}, map").starts_with("Season 1 of 3, with 3 days")
}

const only_a_parallel = "\"That's only a parallel, and I have it on file.\""

test "a gap that's buried, mended, in print or blank is refused before its line is looked for" {
  (before, reply) = each(
    ("map", "No such gap has been uncovered."),
    (
      "brush 1, <end season>, <end season>",
      "Fragments have filled that gap, so there's nothing left to guess.",
    ),
    (
      "brush 1, 1b priests, publish 1b",
      "Your reading of that gap is in print, and you'll have to live with it.",
    ),
    ("brush 1, 1a hecate", "Nothing is pencilled there."),
  )
  expect play("{before}, cite 1b {each("1.2", "1.3", "1.9")}") == reply
  expect play("{before}, cite 1b 1.10") == "Give the gap and a line's number, as in 'cite 1a 1.2'."
}

test "a refused line is explained, and leaves the earlier footnote" {
  (line, reply) = each(
    (each("1.5", "1.9", "3.2", "9.1"), "No such line has been uncovered."),
    (
      each("1.1", "1.3", "2.1"),
      "\"That line has a hole in it, and I won't have a guess in a footnote.\"",
    ),
    ("2.5", only_a_parallel),
  )
  before = "brush 1, brush 2, brush 2, 1a hecate, publish 1a, 1b pirates, cite 1b 1.2"
  expect play("{before}, cite 1b {line}") == reply
  expect play("{before}, cite 1b {line}, look 1") == play("{before}, look 1")
}

test "a line with a hole is refused for that, even if it has the word too" {
  expect play("<to season 2>, brush 4, brush 5, 4a watch, cite 4a 5.3").contains("has a hole in it")
}

test "a mended line can be cited, unless it has the word" {
  mended = "brush 2, <end season>, <end season>, brush 3"
  expect play("{mended}, 3b lot, cite 3b 2.4") == only_a_parallel
  expect play("{mended}, 3a people, cite 3a 2.1")
    .starts_with("Dr. Quarrie copies out line 2.1: PHILO MADE HIS FORTUNE IN SILVER\n")
}

test "only the whole word makes a parallel, though fragments have supplied part of it" {
  expect play("<to season 2>, brush 4, 4a lands, cite 4a 4.3").contains("THE ISLANDS\n")
  expect play("brush 1, brush 2, <end season>, 1a cate, cite 1a 2.3") == only_a_parallel
}

test "a footnote goes with its word" {
  cited = "brush 1, 1b pirates, cite 1b 1.2"
  expect play("{cited}, 1b priests").ends_with("in print.\n\nThe old footnote is rubbed out.")
  then =
    each("1b priests", "1b priests, 1b pirates", "erase 1b, 1b pirates", "<end season>, 1b priests")
  expect not play("{cited}, {then}, look 1").contains("citing")
  expect play("brush 1, 1b pirates, 1b priests").ends_with("in print.")
}

test "a footnote stays through a refused word, the same word and a winter" {
  cited = "brush 1, 1b priests, cite 1b 1.4"
  expect play("{cited}, 1b [priests]").ends_with("in print.")
  expect play("{cited}, 1b ox, 1b [priests], look 1").contains("In pencil: [PRIESTS], citing 1.4")
  expect play("{cited}, <end season>, {each("map", "1b iests", "1b pirates")}, look 1")
    .contains("In pencil: PR[IESTS], citing 1.4")
}

test "a footnote is printed with its word, and waits" {
  printed = "brush 1, brush 1, 1b priests, cite 1b 1.5, publish 1b"
  expect play(printed)
    == "[PRIESTS] goes to the printer for 1b, citing 1.5, with 14 points at stake."
  expect play("{printed}, cite 1b 1.6, erase 1b, journal") == """
    Proceedings of the Halcyra Antiquarian Society

      1b  You: [PRIESTS] stands so far, with 7 at stake.
          Footnote 1.5 waits, with 7 at stake.

    Reputations: you 0 (14 at stake), Dr. Quarrie 0.
    """
  expect play("{printed}, look 1").ends_with("""
      1b  25 stones wide.
          You: [PRIESTS] stands so far, with 7 at stake.
          Footnote 1.5 waits, with 7 at stake.
    """)
}

test "a footnote stakes the letters that are in brackets on the day of printing" {
  cited = "brush 1, 1b priests, cite 1b 1.4, 1a nereus, cite 1a 1.2"
  expect play("{cited}, <end season>, 1a hecate, publish all") == """
    HE[CATE] goes to the printer for 1a, with 4 points at stake.
    PR[IESTS] goes to the printer for 1b, citing 1.4, with 10 points at stake.
    """
}

// 1a has no clue, 1b has the right clue for the wrong word, and 3.2 is the clue to 2a but not to
// 3a.
const four_footnotes = "brush 1, brush 1, brush 2, brush 3, 1a hecate, cite 1a 1.2, 1b pirates,"
  + " cite 1b 1.5, 2a silver, cite 2a 3.2, 3a people, cite 3a 3.2, publish all"

test "a footnote falls as soon as its word is embarrassed, even if it's the clue" {
  reply = play("{four_footnotes}, <end season>")
  expect reply.contains("""
      1a  A fragment with HE on it joins the edge: HE[...]
          You: [HECATE] stands so far, with 6 at stake.
          Footnote 1.2 waits, with 6 at stake.
          Dr. Quarrie: [HECATE] stands so far, with 6 at stake.

      1b  A fragment with PR on it joins the edge: PR[...]
          You: [PIRATES] is an embarrassment, -7.
          Footnote 1.5 falls with the word, -7.
    """)
  expect reply.contains("Reputations: you -14 (36 at stake), Dr. Quarrie 0 (18 at stake).")
}

test "a confirmed word's footnote is upheld only if it's the clue to that gap" {
  expect play("{four_footnotes}, <end season>, <end season>").contains("""
      1a  The last pieces turn up, and the word is HECATE.
          You: [HECATE] is confirmed, +6.
          Footnote 1.2 is beside the point, -6.
          Dr. Quarrie: [HECATE] is confirmed, +6.

      1b  The last pieces turn up, and the word is PRIESTS.
          Dr. Quarrie: PR[IESTS] is confirmed, +5.
          Its clue was line 1.5: WE BROUGHT THE HOLY FIRE IN A JAR

      2a  The last pieces turn up, and the word is SILVER.
          You: [SILVER] is confirmed, +6.
          Footnote 3.2 is upheld, +6.
          Dr. Quarrie: [SILV]ER is confirmed, +4.
          Its clue was line 3.2: PHILO AND HIS MINERS MUST RINSE FIRST

      2b  The last pieces turn up, and the word is LOT.
          Dr. Quarrie: [LOT] is confirmed, +3.

      3a  The last pieces turn up, and the word is PEOPLE.
          You: [PEOPLE] is confirmed, +6.
          Footnote 3.2 is beside the point, -6.
          Dr. Quarrie: [PEOPLE] is confirmed, +6.
          Its clue is still under the soil.

      3b  The last pieces turn up, and the word is LOT.
          Dr. Quarrie: [LOT] is confirmed, +3.

    Reputations: you -2, Dr. Quarrie 27.
    """)
  expect play("{four_footnotes}, <end season>, <end season>, journal").contains("""
      1b  You: [PIRATES] is an embarrassment, -7.
          Footnote 1.5 falls with the word, -7.
      1b  Dr. Quarrie: PR[IESTS] is confirmed, +5.
      2a  You: [SILVER] is confirmed, +6.
          Footnote 3.2 is upheld, +6.
    """)
}
