# Notes

## Rules that must always hold
1. A letter that survives is never altered, by me, by my colleague or by a later find.
2. A letter that somebody restored is always shown in brackets.
3. My restoration is accepted only if it fits the gap's width.
4. My colleague argues and publishes only from what has been uncovered. She can't see what's still buried, and no footnote or guess, mine or hers, counts as evidence.
5. What I've published, word or footnote, stays as I published it. A word is confirmed only if the fragments spell it, and embarrassed only if they contradict it. A footnote wins only if its word is confirmed and its line is that gap's clue.
6. The game is fair: the word that was really there is always accepted, and the evidence for it can be uncovered before any fragment gives it away.
7. My colleague never calls a word original if she has a parallel for it, and never says that my word is the wrong kind of word.
8. If I type brackets with a letter outside them, what's pencilled in is the very word that I typed, or nothing.
9. Until a gap is mended, nothing in the game tells me whether my footnote is its clue. Naming the same line as another gap's clue doesn't count as telling.
10. On a gap where I can still publish, `clue` gives the same reply whether or not the gap has a clue.
11. Neither `clue` nor a winter gives the number or the words of a line that's still buried.
12. Asking for a clue changes no day, no pencilled word and no score, and nothing that my colleague argues or publishes.
13. A season in which I've spent no day, or have a word in pencil, never ends unless the reply just before warned me, and a warning changes nothing in the game. One warning is enough: if both apply, it mentions only the pencil. Any line between the two `winter`s, even a mistyped one, brings it back, but a blank line is ignored.
14. A floor suggests another `brush` only when that `brush` would work. With no days left, it says that this season has none left to clear its border.
15. No line of the game is wider than 76 columns. A refused word that's wider is still quoted whole, in its brackets, over as many lines as it needs.

## Other rules

### Digging
- Earlier floors stay open, and unused days are lost. A refused `brush` spends no day.
- Lines are numbered from the top of a floor's panel on through its border.
- Each gap lies within one word. A stroke survives at its edge only if that leaves at least two of Dr. Quarrie's readings standing.
- A gap gets a third of its letters, rounded down, in the first winter after it's uncovered, and the rest in the next. The third winter fills every uncovered gap. A first fragment may leave only one of her readings.

### Restoring
- A word agrees with a gap if, with its brackets taken out, it has the surviving letters in their places and at least one letter more.
- An entry that's marked as a whole word is tested as usual if it agrees, wherever its brackets were put. If not, she refuses it by pointing to the surviving letters.
- Any other entry that doesn't agree is taken as the missing letters, unless it's too wide for that, when she points to the surviving letters too. One that agrees is taken as the whole word, unless it fits only as the missing letters.
- A `[` that's never closed runs to the end, so `[cate` is `[cate]`. A `]` that was never opened encloses nothing, so `cate]` is a whole word.
- An entry with no letters, or with anything but letters and brackets, gets the reply about A to Z.
- An accepted word replaces the one in pencil, even if it spells nothing. No refusal disturbs the one in pencil.

### Dr. Quarrie
- One of her three readings of a gap is true, and she isn't told which. She offers those that fit.
- Of an accepted word that isn't one of those three, she says that it has a parallel if it has any, and otherwise that it's original. Either way she names her best supported reading as the one to print.
- A word that fragments have completed is evidence. One that still lacks a letter isn't.
- A parallel that shares two neighboring words with the gap is a stock phrase.

### Footnotes and publishing
- `cite` replaces any earlier footnote on that word. She copies out the line, always with the same remark.
- A refused `cite` gives the first reason that applies: it isn't a gap and then a line's number (two digits, each 1 to 9, around a dot); the gap is buried, mended or published by me; nothing is pencilled there; the line is buried or doesn't exist, which get the same reply; the line has an unmended gap, whoever has guessed at it; the line has my word whole.
- A pencilled footnote goes when its word goes: by `erase`, by a winter, or for a different word, when the reply says so.
- Publishing one gap that's buried, mended or published by me gets the reply that `cite` gives there. Any other `publish` that prints nothing says that nothing is pencilled there or, if the pencil is empty, that there's nothing to publish.
- The stake is set by the letters that are in brackets on the day of printing.
- A footnote waits while its word stands, and falls as soon as the word is embarrassed. One that's on a confirmed word, and isn't the clue, is beside the point.
- Wherever my word's fate is listed, its footnote's follows on the next line. Reputations include footnotes, and the errata don't.
- A lead at the end, with too few footnotes upheld to convince her, gets "You've won".

### Clues
- When a gap that has a clue is mended, its entry in that winter's report ends with the clue's number and text, cited or not. If the clue is still buried, it says only that.
- `clue` gives the first reply that applies: it isn't exactly one gap, or the gap is buried, as for `study`; it's too soon; the gap has no clue; its clue is buried at the moment; the clue's number and text, as a winter puts it.
