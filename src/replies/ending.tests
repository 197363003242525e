// The exact replies that end the game: the town's history, the errata and her parting words.
import ../playing { play, unwrapped }

const to_the_end = "<to season 3>, <end season>"

// In town 1, gap 1a held HECATE, and no stroke rules out CLOUDS at 1b.
test "the last winter tells the town's history, and what was wrongly printed" {
  wrong =
    unwrapped(play("brush 1, brush 2, 1a hermes, 1b clouds, publish all, {to_the_end}", town: 1))
  expect wrong.contains("HECATE The town kept the witch goddess's rites")
  expect wrong.contains("[HERMES] for 1a, so the guidebooks still say, \"The town's patron")
  expect wrong.contains("you printed [CLOUDS] for 1b, which is still quoted")
  expect wrong.contains("The soil keeps 11 chapters") and wrong.contains("holding the ruler")

  right = play("brush 1, 1a hecate, publish all, {to_the_end}", town: 1)
  expect not right.contains("Erratum") and right.contains("I seldom heard why")
  expect play(to_the_end).contains("never once wrong in print")
}

const four_clues =
  "brush 1, brush 1, brush 3, brush 3, brush 2, 1b priests, cite 1b 1.5, 2a silver,"
    + " cite 2a 3.2, 3a people, cite 3a 3.4, publish all, <end season>, brush 4, brush 4, brush 6,"
    + " 4a wreck, cite 4a 4.5, 6a death"

test "a lead with five upheld footnotes convinces her, and one with four doesn't" {
  expect play("{four_clues}, cite 6a 4.3, publish all, {to_the_end}").ends_with("""
    Reputations: you 58, Dr. Quarrie 25.

    Dr. Quarrie shuts her card index. "You read them," she says. "As if somebody
    had meant something." That spring a book arrives, dedicated TO MY [FRIEND].
    """)
  expect play("{four_clues}, cite 6a 6.3, publish all, {to_the_end}").ends_with("""
    Reputations: you 48, Dr. Quarrie 25.

    "You've won," says Dr. Quarrie, "though I seldom heard why."
    """)
}

test "she's convinced just the same after a last season that's dug to its last day" {
  dug = "brush 7, brush 7, brush 8, brush 8, brush 9"
  expect play("{four_clues}, cite 6a 4.3, publish all, <end season>, {dug}, <end season>")
    .ends_with("dedicated TO MY [FRIEND].")
}

test "five upheld footnotes are no use without the lead" {
  blunders = "1a herzes, cite 1a 1.2, 2b lzt, cite 2b 1.2, 3b lzt, cite 3b 1.2, 4b fevzr, cite 4b 1.2, 6b fevzr, cite 6b 1.2"
  reply = play("{four_clues}, cite 6a 4.3, {blunders}, publish all, {to_the_end}")
  expect reply.ends_with("for holding\nthe ruler.")
}
