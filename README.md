# Words Under the Dolphins

This is a game for the terminal, about guessing lost words from what survives around them. You have
three summers to brush clear the nine mosaic floors of Halcyra, and to restore the gaps in their
inscriptions. Your colleague, Dr. Quarrie, tests each word against the gap's width, the surviving
strokes and every parallel found, and tells you what her rival readings would mean for the town.
Each winter, loose fragments confirm or embarrass what you both published.

Your aim is to finish with a better reputation than hers. She only counts words, so you can beat her
by reading what the floors say.

**Beware of spoilers.** src/buried.stet has the floors' text and clues, so it spoils the game. So do
the tests and their transcripts.

## Starting a game
Build the game with `stet build`, and then run it in one of these ways:

    tmp/main              # a town at random
    tmp/main --town 42    # the same number always has the same history

It reads and prints whole lines. A game is one sitting, and nothing is saved.

Here is a first day in town 42, after the welcome. You type what follows each `>`.

```text
> brush 1

Floor 1: The Dolphin Court

Two dolphins tow a boat full of very small, very seasick people.
  +~^~^~^~^~^~^~^~^~^~^~^~^~^~^~^~^~^~^~^~^~^~^~^~^~^~^~^~^~^~^+
  |                   THANKS BE TO [..1a..]                    | 1.1
  |             WHO SENT DOLPHINS TO LEAD US HERE              | 1.2
  |                 WHEN WE WERE ONLY [..1b..]                 | 1.3
  |                        LAID BY VOW                         | 1.4
  +~^~^~^~^~^~^~^~^~^~^~^~^~^~^~^~^~^~^~^~^~^~^~^~^~^~^~^~^~^~^+

  1a  25 stones wide.
  1b  25 stones wide.

The border is still buried. Another 'brush 1' would clear it.

Season 1 of 3, with 4 days of digging left.

> restore 1a hermes

Dr. Quarrie kneels with her ruler. "[HERMES] needs 26 stones, and the gap
has 25. A squeeze, but I've seen worse, and it suits the stroke."

  Yours  [HERMES]   No parallel on any floor so far.
                    If so: The town's patron was the god of merchants, and
                    of thieves.

  Rival  [NEREUS]   No parallel on any floor so far.
                    If so: The town prayed to the Old Man of the Sea, as
                    fishing villages did.

  Rival  [HECATE]   No parallel on any floor so far.
                    If so: The town kept the witch goddess's rites, on the
                    beach, after dark.

"On the wording, [NEREUS] is every bit as good. You're guessing, or you've
noticed something."

[HERMES] is pencilled in. 'publish 1a' would put it in print.

> publish 1a

[HERMES] goes to the printer for 1a, with 6 points at stake.
```

Only the fragments will tell whether that was the right word.

## How to play
| Type | To |
|-|-|
| `brush 1` | spend a day on floor 1: its panel first, then its border |
| `map`, `look 1` | see the site, or read a floor again |
| `study 1a` | see a gap stone by stone |
| `ask 1a` | hear what Dr. Quarrie has on file |
| `restore 1a hermes`, `erase 1a` | pencil a word in, or rub it out |
| `cite 1a 1.2` | give the word in pencil at 1a a footnote: floor 1, line 2 |
| `publish 1a`, `publish all` | put what's in pencil into print, for good |
| `clue 1a` | ask which line hinted at a gap, unless it's too soon |
| `journal` | see what's in print, and the score |
| `winter` | end the season, and sieve for fragments |
| `help`, `quit` | |

### Digging
A season has five days, and only brushing takes a day. Each season opens three floors, so one of its
six panels and borders has to wait. The third winter ends the game.

If anything is in pencil, or you haven't dug this season, `winter` only warns you. Type it again
straight away to go on.

### Restoring a word
Dr. Quarrie accepts a word if it's within one stone of the gap's width, and suits any stroke that
survives at the gap's edge. A word also has to keep the letters that survive.

Once fragments have left HE[...], you can type the whole word or just its missing letters: `hecate`
or `cate`. With letters outside brackets, as in `he[cate]`, it's always the whole word. A short word
may be taken for the missing letters, so that `hera` gives HE[HERA]. Read what's pencilled in before
you publish it.

She knows what three readings of each gap would mean, and no more. Any other word that fits is
accepted, and she cites its parallels, but she has no history on file for it and can't tell whether
it makes sense. She'd always sooner print one of her own, however good yours is.

### Scoring
Each letter that you publish in brackets wins a point if the word is confirmed, and loses one if
it's contradicted. Waiting for fragments is safer, but leaves fewer letters to win.

### Clues and footnotes
Half the gaps have a clue: one line, on some floor, that hints at the word without using it. The
other half have none. If you think you've found one, `cite` it by the number after its frame, before
you publish. The line can't have a hole in it, or your word itself.

A footnote is printed with its word, and stakes as many points again. It's upheld, and wins them, if
the word is confirmed and the line is its clue. With any other line, or a word that's contradicted,
it loses them. To make Dr. Quarrie admit that you read the floors, finish ahead with at least five
footnotes upheld.

You learn a gap's clue in the winter that mends it, if you've uncovered that line. You can also type
`clue 1a`, as often as you like. It answers about any mended gap, and about one where a fragment has
embarrassed a word that you published. If that word had a footnote, you have to wait until the gap
is mended, since nothing tells you before then whether a footnote is the clue. A word that was only
in pencil doesn't count, and nor does one of Dr. Quarrie's. You're told the line, or that the gap
has no clue, or that its clue is still under the soil, in which case you can brush it clear and ask
again.

### Playing again
A second town is only partly new. The true words change, but the floors, her readings and the clues'
places don't, and a stroke or its absence can give a word away to somebody who has played often.

## What's proved
`stet prove` shows that these hold in every game. They're about the game's rules, and don't cover the
whole way from your keyboard to the screen. The next section has what they leave out.

**The floors**
- No move changes a passage that's been uncovered, or a letter that survives in a damaged word.
- A restoration is written as the surviving letters with the restored ones between them in brackets.
- In the drawing of a floor, a whole word is written as it survives. A damaged one begins and ends
  with its own surviving letters, with brackets between them, and your pencilled letters go inside.

**Restoring**
- In an unmended gap where you haven't published, a restoration is accepted exactly when it's all
  letters and, going by the game's alphabet, is within one stone of the gap's width and suits the
  strokes.
- A word that keeps the surviving letters and passes that test is pencilled in, as that very word.
- Once your brackets have been read as marking a whole word, either that very word is pencilled in or
  nothing in pencil changes.
- Restoring, citing, erasing or publishing one gap leaves what's in pencil elsewhere as it was. A
  winter keeps just the pencilled words that still fit.
- If the word that was really there fits its gap before a winter, then afterward it still fits, or
  the fragments spell it.

**Dr. Quarrie**
- Restoring, citing, erasing and publishing leave the evidence as it was.
- Her replies to `ask` and her arguments over `restore` depend only on what's been uncovered, and in
  what order. Nothing buried, cited or guessed in another gap can sway them. The one exception is her
  aside that the same guess in another gap is no help.
- Her parallels for a word are the places where it survives whole: none is invented or missed, and
  each has the right floor.
- Given two places to compare, she counts the matching words on each side, and stops at the first
  difference, hole or line's end.
- She considers each of her readings that fits, and ranks them by a point for each parallel and one
  for each shared neighbor. She's convinced exactly when one has more points than every other, or is
  the only one.
- Each winter she prints just the readings that she was convinced of before the sieving, on the gaps
  where she hasn't yet published.

**Footnotes**
- A line is accepted exactly when a word is in pencil there, and the line that's found for its number
  is uncovered, has no hole and doesn't have that word whole. It then becomes the word's footnote. A
  refusal changes nothing.
- A pencilled footnote stays with its word through a winter, a refusal or the same word typed again,
  and never passes to a different word. It's printed with its word. Dr. Quarrie prints none.
- A footnote is upheld, and wins, exactly when the fragments spell its word and its line is the one
  that the game has down as the gap's clue. Otherwise it loses once its word is confirmed or
  embarrassed.
- Until its gap is mended, a footnote has the same fate, stake and score whichever line it cites.

**Asking for a clue**
- `clue` says only that it's too soon wherever you can still publish, and on any unmended gap where
  you have a footnote.
- A gap's clue is due exactly when the gap is mended, or a fragment contradicts a word that you
  published there with no footnote.
- While a gap's clue is buried, the reply has no line's number or words.
- Asking leaves the days, the pencil, the journal and Dr. Quarrie's evidence as they were.

**Winter**
- While the game counts all five of a season's days as left, or a word is in pencil, the season
  doesn't end unless the line just before was a `winter` that was held back. One that's held back
  changes nothing in the game.

**The journal**
- Nothing in print, word or footnote, is changed or withdrawn, and an author prints at most once on
  each gap.
- A word is confirmed exactly when the fragments spell it, and embarrassed exactly when it disagrees
  with the letters found.
- Each bracketed letter wins its author a point if the word is confirmed, loses one if it's
  embarrassed, and is at stake until then. A footnote wins, loses or stakes as many again.

**The screen**
- No line of the welcome or of any reply is wider than 76 columns.

The build also keeps the code from peeking. Only the digging code may read the buried text, the true
words or where the clues lie, and only the game's rules may ask it for an unmended gap's clue. Neither
Dr. Quarrie nor a floor's drawing or a report can look ahead by digging in a copy of the site.

## What's only tested
`stet test` tries these on examples and on generated games, which is less than a proof. Throughout,
it's only tested that your command reaches the right rule, that the screen reports the result truly,
and that no move crashes the game. So is each of the following.

**The floors**
- On every screen, each word of capitals outside brackets survives in the very place that the screen
  gives for it, whoever guessed what (src/rules/brackets.tests).
- The floors, the close-ups and the map are drawn rightly.
- A floor suggests another `brush` just when it would work (src/rules/advice.tests).

**Restoring**
- The alphabet has the right width for each letter, and the right letters for each stroke.
- Your brackets are read rightly, and any other entry is rightly taken as the whole word or its
  missing letters. A refused word gets the right reason (src/rules/entries.tests and
  src/replies/restoring.tests).
- `cite`, `publish` and `erase` act on the gap that you named, brushing leaves your pencilled words
  and footnotes alone, and what the game says of the pencil is true (src/rules/pencil.tests).

**Dr. Quarrie**
- She compares the right two places. The parallels, stock phrases, rivals, remarks and articles on
  the screen are those of a plain model, which never sees a guess (src/rules/argument.tests).
- Towns that have yielded the same finds show the same floors, close-ups, replies and articles,
  although their lost words differ (src/rules/towns.tests).
- She never calls a word original if she has a parallel for it, or says that it's the wrong kind of
  word (src/rules/remarks.tests).

**Footnotes**
- A number finds the right line, and a refused footnote gets the right reason.
- The game has the right line down as each gap's clue.
- Citing a gap's clue and citing another line give the same screens, but for the line itself, until
  that gap is mended (src/rules/secrecy.tests).

**Asking for a clue**
- Once a clue is due, the reply names the right line, or rightly says that the clue is buried or that
  there's none. So does the winter that mends the gap, if it has a clue (src/rules/score.tests).

**Winter**
- The days are counted rightly. A `winter` warns you just when it should, and the second one goes on
  (src/rules/pencil.tests).
- Fragments do turn up each winter, and the last one fills every uncovered gap.

**The journal**
- The journal, the winter's verdicts, the errata and the parting words agree with a score that's kept
  by hand (src/rules/score.tests).
- Five upheld footnotes convince her where four don't (src/replies/ending.tests).

**The screen**
- A long line is broken in the right place, and loses no letter there. `--help` is no wider than the
  game.

**Fairness**
- The word that was really there fits its gap when that's first uncovered, and so does a rival.
- Each reading of a gap has a different clue, if any has one. Only a reader can judge whether a clue
  points to the right word.
- Each gap's parallel or clue can be uncovered in the season that opens it.

## Finding your way in the code
src/session.stet takes each command, and src/game.stet has the rules of play. Each module begins by
saying what it's for, and NOTES.md has the rules that this page doesn't give.

A module's own tests lie beside it. Those that play the game are in two folders: src/replies/ has
exact replies, by subject, and src/rules/ checks rules on generated games. They play by the scripts
of src/playing.tests, and get their moves from src/moves.tests. src/main.tests replays the whole
sittings in src/transcripts/, and the example above.

Before a change lands, run `stet prove --thorough` and then `stet test --thorough --scripts`.
