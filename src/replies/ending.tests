// The exact replies that end the game: the town's history, the errata and her parting words.
import ../playing { play }

const four_clues =
  "brush 1, brush 1, brush 3, brush 3, brush 2, 1b priests, cite 1b 1.5, 2a silver,"
    + " cite 2a 3.2, 3a people, cite 3a 3.4, publish all, <end season>, brush 4, brush 4, brush 6,"
    + " 4a wreck, cite 4a 4.5, 6a death"

test "a lead with five upheld footnotes convinces her, and one with four doesn't" {
  expect play("{four_clues}, cite 6a 4.3, publish all, <end season>, <end season>").ends_with("""
    Reputations: you 58, Dr. Quarrie 25.

    Dr. Quarrie shuts her card index. "You read them," she says. "As if somebody
    had meant something." That spring a book arrives, dedicated TO MY [FRIEND].
    """)
  expect play("{four_clues}, cite 6a 6.3, publish all, <end season>, <end season>").ends_with("""
    Reputations: you 48, Dr. Quarrie 25.

    "You've won," says Dr. Quarrie, "though I seldom heard why."
    """)
}

test "she's convinced just the same after a last season that's dug to its last day" {
  dug = "brush 7, brush 7, brush 8, brush 8, brush 9"
  expect play("{four_clues}, cite 6a 4.3, publish all, <end season>, {dug}, <end season>")
    .ends_with("dedicated TO MY [FRIEND].")
}

test "five upheld footnotes are no use without the lead" {
  blunders = "1a herzes, cite 1a 1.2, 2b lzt, cite 2b 1.2, 3b lzt, cite 3b 1.2, 4b fevzr, cite 4b 1.2, 6b fevzr, cite 6b 1.2"
  reply = play("{four_clues}, cite 6a 4.3, {blunders}, publish all, <end season>, <end season>")
  expect reply.ends_with("for holding\nthe ruler.")
}
