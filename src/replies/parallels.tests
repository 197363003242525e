// The exact replies in which Dr. Quarrie argues, over an accepted word or for `ask`. Some of these
// are played in town 1, where no stroke rules out SLAVES at 1b, and 1a's first fragment is TE.
import ../playing { play, unwrapped }

test "a proposal is met with rivals, and with what each would mean" {
  reply = unwrapped(play("brush 1, 1b slaves", town: 1))
  expect reply.contains("Yours [SLAVES] No parallel on any floor so far. If so: Runaways founded")
  expect reply.contains("Rival [PIRATES] No parallel on any floor so far. If so: Halcyra began")
  expect reply.contains("Rival [PRIESTS]") and reply.contains("every bit as good")
  expect play("brush 1, 1b clouds", town: 1).contains("She has no history on file for this word.")
}

test "a word that isn't one of her readings is granted its parallel" {
  expect play("brush 1, brush 3, 1b miners") == """
    Dr. Quarrie kneels with her ruler. "[MINERS] needs 25 stones, and the gap
    has 25. Exact, and it suits the stroke."

      Yours  [MINERS]   Compare MINERS (floor 3).
                        She has no history on file for this word.

      Rival  [PIRATES]  No parallel on any floor so far.
                        If so: Halcyra began as a robbers' nest, and was still
                        proud of it.

      Rival  [PRIESTS]  No parallel on any floor so far.
                        If so: Halcyra was a shrine first, and the town grew up
                        to feed pilgrims.

    "It has a parallel, I grant you. I should sooner print [PIRATES]."

    [MINERS] is pencilled in. 'publish 1b' would put it in print.
    """
}

test "a word that isn't one of her readings, and has no parallel, is called original" {
  (typed, word, rival) =
    each(("1b fishers", "[FISHERS]", "[PIRATES]"), ("1a pontus", "[PONTUS]", "[NEREUS]"))
  reply = unwrapped(play("brush 1, {typed}"))
  expect reply.contains(
    "Yours {word} No parallel on any floor so far. She has no history on file for this word. Rival"
  )
  expect reply.contains("\"It's certainly original. I should sooner print {rival}.\"")
}

test "she cites a parallel only once it's uncovered" {
  expect not unwrapped(play("brush 1, brush 2, 1b slaves", town: 1)).contains("floor 2")
  reply = play("brush 1, brush 2, brush 2, 1b slaves", town: 1)
  expect reply.contains("Compare PIRATES (floor 2).")
    and reply.contains("parallels favor [PIRATES]")
}

test "asked about a gap, she tests each stock phrase against it" {
  expect unwrapped(play("brush 1, ask 1a"))
    .contains("No stock phrase matches yet.\" \"I shan't commit")
  reply = play("brush 1, brush 2, brush 2, ask 1a")
  expect reply.contains("(floor 2): it would fit here") and reply.contains("I would print")
  expect reply.contains("THANKS BE TO FORTUNE (floor 2): too wide for this gap")
}

test "a stock phrase can also be too narrow, or ruled out by a fragment" {
  expect play("<to season 3>, brush 7, brush 7, ask 7b", town: 1)
    .contains("GO WITH THE GODS (floor 7): too narrow for this gap")
  expect play("brush 1, brush 2, brush 2, <end season>, ask 1a", town: 1)
    .contains("THANKS BE TO FORTUNE (floor 2): the surviving letters rule it out here")
}

test "a stock phrase of the right width can be ruled out by the stroke" {
  expect play("<to season 2>, brush 4, brush 5, ask 5a", town: 1)
    .contains("TITUS MADE THIS (floor 4): it has the width, but not the stroke")
}

test "the same guess in two gaps supports neither" {
  reply = unwrapped(play("brush 2, brush 3, 2b law, 3b law", town: 1))
  expect reply.contains("Yours [LAW] No parallel") and reply.contains("no use pointing at 2b")
  expect play("brush 2, brush 3, 2b law, ask 3b", town: 1)
    == play("brush 2, brush 3, ask 3b", town: 1)
}

test "a published guess is no more a parallel than a pencilled one" {
  reply = unwrapped(play("brush 2, brush 3, 2b law, publish 2b, 3b law", town: 1))
  expect reply.contains("Yours [LAW] No parallel") and reply.contains("no use pointing at 2b")
}

// She prints [LOT] for 2b in the first winter, and the second mends it.
test "she warns against a guess only if it's in another gap that's still open" {
  first_year = "brush 1, brush 2, <end season>"
  expect not unwrapped(play("{first_year}, 2b lot")).contains("no use pointing")
  expect unwrapped(play("{first_year}, brush 3, 3b lot")).contains("no use pointing at 2b.")
  expect not unwrapped(play("{first_year}, <end season>, brush 3, 3b lot"))
    .contains("no use pointing")
}
