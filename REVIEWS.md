# Reviews

## 2027-01-08, after `clue` was added
No bug found.

### For the owner to decide
All of these are as NOTES.md or README.md says. Each was seen in `--town 7`.

1. **A footnote delays `clue`, which the ticket doesn't ask for.** `brush 1`, `brush 1`, `1b pirates`,
   `cite 1b 1.2`, `publish 1b`, `winter`, `clue 1b` gives "It's too soon for that.", though the word
   and its footnote have both just fallen. Without the `cite` it names line 1.5. So a player who
   hunted for the clue, and missed, still waits the season that the ticket complains of. This is the
   open question in NOTES.md: the ticket and rule 9 disagree here.
2. **`clue` never answers for a gap uncovered in season 3,** which includes all of floors 7 to 9, and
   three of the nine clues. The winter that mends them ends the game. `winter`, `winter`, `brush 9`,
   `9a waves`, `publish all`, `winter` ends with "Its clue is still under the soil.", and no way to
   learn what it was.
3. **`clue` on one gap can show that a footnote on another will lose.** `brush 1`, `brush 1`,
   `1a hecate`, `cite 1a 1.5`, `1b pirates`, `publish all`, `winter`, `clue 1b` names 1.5 while 1a is
   unmended. It takes a guess that no line is the clue to two gaps. The same was settled for the
   winter's report, but `clue` can tell it a season sooner.
4. **One `winter` too many throws away a season, with no warning.** The game asks for `winter` twice
   when anything is in pencil, and acts on both when nothing is. `brush 1`, `winter`, `winter` loses
   all five days of season 2, and mends 1a and 1b before they can be published. Nothing undoes it.

### What was tried
- 3,000 random games, 666,000 lines in all, against a model written for this review. It checked which
  entries and footnotes are accepted, brackets in any position, every reply to `clue`, what Dr. Quarrie
  would print, both scores and the count of errata.
- A perfect game in each of 1,000 towns. Every true word was accepted, all nine footnotes were upheld
  in the season that opens them, and she said "You read them".
- The 20 cases in ticket.jsonl and examples.jsonl, which match exactly.
- Repeated commands, CRLF, a NUL, bytes that aren't UTF-8, no final newline, a folder as input, the
  game piped into itself, and the largest, smallest and malformed town numbers.
- A line of 15 MB, one of 10 MB and 50,000 `ask`s, which took 1.4 s together.
