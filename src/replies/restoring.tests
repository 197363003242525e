// The exact replies that accept or refuse a word, and to `erase`.
import ../playing { play, unwrapped }

test "an accepted word appears on the floor in brackets, until it's erased" {
  expect unwrapped(play("brush 1, 1a hermes"))
    .contains("[HERMES] needs 26 stones, and the gap has 25.")
  expect play("brush 1, 1a hermes, look 1").contains("THANKS BE TO [HERMES]")
  expect play("brush 1, 1a hermes, erase 1a, look 1").contains("THANKS BE TO [..1a..]")
  expect play("brush 1, erase 1a") == "Nothing is pencilled there."
}

test "the hint about restoring fits on one line" {
  expect play(each("restore", "restore 1a", "1a old man"))
    == "Give the gap and one word for it, as in 'restore 1a APOLLO'."
}

test "a refused word is explained, and leaves no mark" {
  (typed, reason) = each(
    ("poseidon", "[POSEIDON] needs 31 stones"),
    ("zeus", "[ZEUS] needs 16 stones"),
    ("apollo", "a full upright"),
    ("h3rmes", "A to Z"),
  )
  expect unwrapped(play("brush 1, 1a {typed}")).contains(reason)
  expect play("brush 1, 1a {typed}, look 1") == play("brush 1, look 1")
}

test "a refused word that's wider than a line runs on to the next" {
  expect play("brush 1, 1a {"m".repeat(80)}") == """
    "[{"M".repeat(74)}
    MMMMMM]
    needs 480 stones, and the gap has 25. Were you planning to move the wall?"
    Refused.
    """
}

test "she says whether an accepted word is tight, loose or exact" {
  (typed, remark) = each(
    ("hermes", "needs 26 stones, and the gap has 25. A squeeze"),
    ("hecate", "needs 24 stones, and the gap has 25. A little loose"),
    ("nereus", "needs 25 stones, and the gap has 25. Exact"),
  )
  expect unwrapped(play("brush 1, 1a {typed}")).contains(remark)
}

test "a gap that's in print or mended takes no new word" {
  expect play("brush 1, 1a hermes, publish 1a, 1a hecate").contains("live with it")
  expect play("brush 1, <end season>, <end season>, 1a hermes").contains("nothing left to guess")
}

// This leaves HE[...] at 1a, PR[...] at 1b and [...]ER at 2a.
const first_fragments = "brush 1, brush 2, <end season>"

fn keep_those_letters(floor_reads: Str) -> Text {
  "\"The floor reads {floor_reads}. Keep those letters, and fill the gap.\" Refused."
}

test "a word that contradicts a fragment is refused for that, and not for its width" {
  expect play("{first_fragments}, 1b pirates") == keep_those_letters("PR[...]")
  expect play("{first_fragments}, 2a {each("pearls", "[pearls]")}") == keep_those_letters("[...]ER")
}

test "letters outside brackets make a whole word, which has to agree with the fragments" {
  expect play("{first_fragments}, 1a {each("ne[re]", "he[]", "cate[]", "[ca]te", "cate]")}")
    == keep_those_letters("HE[...]")
  expect play("{first_fragments}, 1a {each("h[ermes]", "he[rmes]", "[he]rmes", "he[rmes")}")
    .contains("HE[RMES] is pencilled in.")
}

test "any other entry is the whole word or its missing letters" {
  typed = each("cate", "[cate]", "hecate", "[hecate]", "[ca][te]", "[[ca]te]", "[cate")
  expect play("{first_fragments}, 1a {typed}").contains("HE[CATE] is pencilled in.")
  expect play("{first_fragments}, 1a [nere]").contains("HE[NERE] is pencilled in.")
  expect play("{first_fragments}, 1b priests").contains("PR[IESTS] is pencilled in.")
  expect play("{first_fragments}, 2a silv").contains("[SILV]ER is pencilled in.")
}

test "a word that keeps the fragment's letters can still be refused for its width" {
  expect unwrapped(play("{first_fragments}, 1a {each("heracles", "he[racles]")}"))
    == "\"HE[RACLES] needs 24 stones, and the gap has 17. Were you planning to move the wall?\" Refused."
  expect unwrapped(play("{first_fragments}, 1a {each("cat", "he[cat]")}"))
    == "\"HE[CAT] needs 12 stones, and the gap has 17. Did they fill the rest with fish?\" Refused."
}

test "an entry that isn't made of letters is told so, whatever the fragments say" {
  expect play("{first_fragments}, 1b {each("pir4tes", "pi[r4tes]", "[]", "][", "é[iests]")}")
    == "\"They had the letters A to Z, and managed without anything else.\""
}

test "a word that contradicts a fragment disturbs neither pencil nor print" {
  expect play("{first_fragments}, 1a h[ermes], 1a ne[re], 1a he[], publish 1a")
    == "HE[RMES] goes to the printer for 1a, with 4 points at stake."
  expect play("{first_fragments}, 1a hermes, publish 1a, 1a {each("nereus", "ne[re]")}")
    .contains("live with it")
}
