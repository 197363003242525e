# Words Under the Dolphins

A game for the terminal. You have three summers to brush clear the nine mosaic floors of Halcyra
and restore the gaps in their inscriptions. Your colleague, Dr. Quarrie, tests each word against the
gap's width, the surviving strokes and every parallel found, and tells you what her rival readings
would mean for the town. Each winter, loose fragments confirm or embarrass what you both published.

She only counts words. You can beat her by reading what the floors say.

She knows what three readings of each gap would mean, and no more. Any other word that fits is
accepted, and she cites its parallels, but she has no history on file for it and can't tell whether
it makes sense. She'd always sooner print one of her own, however good yours is.

## Playing
Build it with `stet build`, and then:

    tmp/main              # a town at random
    tmp/main --town 42    # the same number always has the same history

It reads and prints whole lines. A game is one sitting, and nothing is saved.

| Type | To |
|-|-|
| `brush 1` | spend a day on floor 1: its panel first, then its border |
| `map`, `look 1` | see the site, or read a floor again |
| `study 1a` | see a gap stone by stone |
| `ask 1a` | hear what Dr. Quarrie has on file |
| `restore 1a hermes`, `erase 1a` | pencil a word in, or rub it out |
| `publish 1a`, `publish all` | put what's in pencil into print, for good |
| `journal` | see what's in print, and the score |
| `winter` | end the season, and sieve for fragments |
| `help`, `quit` | |

Once fragments have left HE[...], you can type the whole word or just its missing letters: `hecate`
or `cate`. With letters outside brackets, as in `he[cate]`, it's always the whole word. A word has
to keep the letters that survive.

Each letter that you publish in brackets wins a point if the word is confirmed, and loses one if
it's contradicted. Waiting for fragments is safer, but leaves fewer letters to win.

src/buried.stet has the floors' text and clues, so it spoils the game.

## What's proved
- No move changes a passage that's been uncovered, or a letter that survives in a damaged word.
- A restoration is accepted exactly when it's made of capitals, is within one stone of the gap's
  width and suits the strokes. A word in pencil still passes that test after fragments have come.
  The table of letter widths, and which letters suit a stroke, are only tested.
- A restoration is written as the surviving letters with the restored ones between them in brackets.
- Once your brackets have been read as giving a whole word, as in `he[cate]`, that very word is
  pencilled in, or else what's in pencil stays as it was. Reading the brackets is only tested.
- Restoring, erasing and publishing leave the evidence as it was. Every parallel that Dr. Quarrie
  finds is a word that survives whole on the floor that she names.
- Nothing in print is changed or withdrawn. A word is judged confirmed exactly when the mended word
  is the same, and embarrassed exactly when it disagrees with the letters found.

The build also refuses any code but the dig's that reads the buried text or the true words.

## What's only tested
- That the screens show a reading outside brackets only if it survives on some floor.
- That Dr. Quarrie advises and publishes the same whatever you've guessed, that she finds the
  parallels and their shared words, and how she ranks them.
- That she never calls a word original if she has a parallel for it, or says that it's the wrong
  kind of word.
- Whether an entry is taken as the whole word or its missing letters, and which reason she gives for
  a refusal.
- That the game is fair: the true word always fits, the fragments spell it, a fresh gap has a rival
  reading, and each gap's parallel or clue can be uncovered in the season that opens it.
- The commands, the drawings and the score.

That an author prints at most once on each gap is checked on every call.
