// The exact replies to `publish`, and what becomes of a word in print.
import ../playing { play, unwrapped }

test "there's nothing to publish until a word is in pencil" {
  expect play("brush 1, publish {each("1a", "all")}").contains("nothing in pencil")
}

test "publishing the wrong gap doesn't deny the word that's in pencil elsewhere" {
  expect play("brush 1, 1a hecate, publish 1b") == "Nothing is pencilled there."
  expect play("brush 1, 1a hecate, publish 2a") == "No such gap has been uncovered."
}

test "publishing a gap that's buried, in print or mended says which" {
  printed = "brush 1, 1a hecate, publish 1a, {each("map", "1b priests")}"
  expect play("{printed}, publish 1a")
    == "Your reading of that gap is in print, and you'll have to live with it."
  expect play("{printed}, publish {each("4a", "1c")}") == "No such gap has been uncovered."

  mended = "{printed}, erase 1b, <end season>, brush 4, <end season>"
  expect play("{mended}, publish {each("1a", "1b")}")
    == "Fragments have filled that gap, so there's nothing left to guess."
  expect play("{mended}, publish {each("4a", "all")}")
    == "There's nothing in pencil to publish. Restore a gap first."
}

test "the printer's receipt for a long word is wrapped" {
  cited = "brush 1, 1b iiiiiiiiiiiii, cite 1b 1.2"
  receipt = "[IIIIIIIIIIIII] goes to the printer for 1b, citing 1.2, with 26 points at\nstake."
  expect play("{cited}, publish 1b") == receipt
  expect play("{cited}, 1a hecate, publish all")
    == "[HECATE] goes to the printer for 1a, with 6 points at stake.\n{receipt}"
}

// In town 1, gap 1a held HECATE, and its first fragment is TE.
test "winter tells each author how the fragments treat them" {
  year = "brush 1, brush 2, 1a hermes, publish 1a, <end season>"
  reply = unwrapped(play(year, town: 1))
  expect reply.contains("publishes [HECATE] for 1a")
  expect reply.contains(
    "joins the edge: [...]TE You: [HERMES] is an embarrassment, -6. Dr. Quarrie: [HECATE] stands"
  )
  expect play("{year}, look 1", town: 1).contains("THANKS BE TO [..1a..]TE")
  expect unwrapped(play("{year}, <end season>", town: 1))
    .contains("the word is HECATE. Dr. Quarrie: [HECATE] is confirmed")
  expect play("{year}, journal", town: 1)
    .contains("Reputations: you -6, Dr. Quarrie 0 (9 at stake).")
}

test "a standing reading is shown around the letters that have turned up" {
  expect play("brush 1, 1a hecate, publish all, <end season>, look 1", town: 1)
    .contains("TO [HECA]TE")
  expect play("brush 1, <end season>, 1a {each("hecate", "heca")}, publish 1a", town: 1)
    == "[HECA]TE goes to the printer for 1a, with 4 points at stake."
}
