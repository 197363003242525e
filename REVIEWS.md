# Reviews

## 2027-01-08, a second look, at what the review below left out
No bug found. The four points in that review are still open.

### For the owner to decide
Both of these follow from the rules in NOTES.md, and both spoil the game a little.

1. **She can be beaten without reading a floor.** A script typed `ask` on each gap, once a season, and
   published her own choice if a stock phrase fitted or she could find no rival. Otherwise it waited
   for a fragment. It won 483 of 500 towns, since she prints on thin evidence and it doesn't. Her
   "You've won" allows for that. But a clue has the same number in every town, and by also citing six
   numbers from an earlier game, the script got "You read them" in 413 of the 500.
2. **In nine of the 18 gaps, a stroke or the lack of one can give the word away** to somebody who has
   played before. In `--town 7`, `brush 2`, `study 2a` shows no stroke, and she takes all three
   readings as equal. But in 10,000 towns, 2a with no stroke was always SILVER. It's the same at 3a,
   4a, 5b, 8a and 8b, and with a stroke at the right edge of 1b, 2b or 3b. Each happens in a third of
   towns. A stroke is meant to leave two readings standing, and to her it does.

### What was tried
- Her words, against a model that knows her readings and otherwise only the screens, in 1,000 games
  brushed in random order. It checked 100,000 `ask`s and 289,000 `restore`s, some with words from other
  floors: each citation, measurement, rival and closing remark, and each winter's articles.
- The drawings in those games: 100,000 close-ups for scale and lettering, and that no floor's
  surviving letters changed from one day to the next.
- 10,000 towns, which had 9,999 different histories. Each reading is true in about a third, no two
  questions go together, gaps that share a word agree, and the closing history matches the fragments.
- A real terminal: backspace, arrow keys, pasted lines, Ctrl-D within a line and after one, Ctrl-C,
  stopping and resuming, and the resize signal. Also input that comes a byte at a time, a byte-order
  mark, and output to a full device.
- Publishing twice, erasing what's in print, a word of 13 letters, and a last season with no digging.

## 2027-01-08, after `clue` was added
No bug found.

### For the owner to decide
All of these are as NOTES.md or README.md says. Each was seen in `--town 7`.

1. **A footnote delays `clue`, which the ticket doesn't ask for.** `brush 1`, `brush 1`, `1b pirates`,
   `cite 1b 1.2`, `publish 1b`, `winter`, `clue 1b` gives "It's too soon for that.", though the word
   and its footnote have both just fallen. Without the `cite` it names line 1.5. So a player who
   hunted for the clue, and missed, still waits the season that the ticket complains of. This is the
   open question in NOTES.md: the ticket and rule 9 disagree here.
2. **`clue` never answers for a gap uncovered in season 3,** which includes all of floors 7 to 9, and
   three of the nine clues. The winter that mends them ends the game. `winter`, `winter`, `brush 9`,
   `9a waves`, `publish all`, `winter` ends with "Its clue is still under the soil.", and no way to
   learn what it was.
3. **`clue` on one gap can show that a footnote on another will lose.** `brush 1`, `brush 1`,
   `1a hecate`, `cite 1a 1.5`, `1b pirates`, `publish all`, `winter`, `clue 1b` names 1.5 while 1a is
   unmended. It takes a guess that no line is the clue to two gaps. The same was settled for the
   winter's report, but `clue` can tell it a season sooner.
4. **One `winter` too many throws away a season, with no warning.** The game asks for `winter` twice
   when anything is in pencil, and acts on both when nothing is. `brush 1`, `winter`, `winter` loses
   all five days of season 2, and mends 1a and 1b before they can be published. Nothing undoes it.

### What was tried
- 3,000 random games, 666,000 lines in all, against a model written for this review. It checked which
  entries and footnotes are accepted, brackets in any position, every reply to `clue`, what Dr. Quarrie
  would print, both scores and the count of errata.
- A perfect game in each of 1,000 towns. Every true word was accepted, all nine footnotes were upheld
  in the season that opens them, and she said "You read them".
- The 20 cases in ticket.jsonl and examples.jsonl, which match exactly.
- Repeated commands, CRLF, a NUL, bytes that aren't UTF-8, no final newline, a folder as input, the
  game piped into itself, and the largest, smallest and malformed town numbers.
- A line of 15 MB, one of 10 MB and 50,000 `ask`s, which took 1.4 s together.
