# Notes

## Open questions
None.

## Rules that must always hold
1. A letter that survives is never altered, by me, by my colleague or by a later find.
2. A letter that somebody restored is always shown in brackets.
3. My restoration is accepted only if it fits the gap's width.
4. My colleague argues only from what has been uncovered. She can't see what's still buried, and no guess, mine or hers, counts as evidence.
5. What I've published stays as I published it. It's confirmed only if the fragments spell it, and embarrassed only if they contradict it.
6. The game is fair: the word that was really there is always accepted, and the evidence for it can be uncovered before any fragment gives it away.
7. My colleague never calls a word original if she has a parallel for it, and never says that my word is the wrong kind of word.
8. If I type brackets with a letter outside them, what's pencilled in is the very word that I typed, or nothing.
9. Until a gap is mended, nothing in the game tells me whether my footnote is its clue.
10. A published footnote never changes, and wins only if its word is confirmed and its line is that gap's clue.
11. Footnotes aren't evidence: my colleague argues and publishes just as she would without them.
12. On a gap where I can still publish, `clue` gives the same reply whether or not the gap has a clue.
13. `clue` never gives the number or the words of a line that's still buried.
14. Asking for a clue changes no day, no pencilled word and no score, and nothing that my colleague argues or publishes.
15. A season in which I've spent no day never ends unless the reply just before warned me, and a warning changes nothing in the game.
16. A floor suggests another `brush` only when that `brush` would work.
17. No line of the game is wider than 76 columns.

## Other rules
- For now a game is one sitting, and nothing is saved.
- A season has five days and opens three floors, so one of its six panels and borders has to wait. Earlier floors stay open, and unused days are lost.
- With no days left, a floor whose border is buried says that this season has none left to clear it.
- Each gap lies within one word. Any letters that fit are accepted, even if they spell nothing, and either the whole word or just its missing letters may be typed.
- A word may be one stone over or under the gap's width. One that contradicts a partial stroke is refused.
- A word agrees with a gap if, with its brackets taken out, it has the surviving letters in their places and at least one letter more.
- An entry that has brackets, with a letter outside them, is a whole word. If it agrees, it's tested as usual, wherever its brackets were put. If not, she refuses it by pointing to the surviving letters.
- Any other entry that doesn't agree is taken as the missing letters, unless it's too wide for that, when she points to the surviving letters too. One that agrees is taken as the whole word, unless it fits only as the missing letters.
- So with HE[...] on the floor, `hera` gives HE[HERA], over any earlier word.
- A `[` that's never closed runs to the end, so `[cate` is `[cate]`. A `]` that was never opened encloses nothing, so `cate]` is a whole word.
- An entry with no letters, or with anything but letters and brackets, gets the reply about A to Z. No refusal disturbs a word that's already in pencil.
- A refused word that's wider than a line is still quoted whole, in its brackets, and runs on over as many lines as it needs.
- Dr. Quarrie knows three readings for each gap, which are the same in every town. One of them is true, and she isn't told which. She offers those that fit.
- Of an accepted word that isn't one of those three, she says that it has a parallel if it has any, and otherwise that it's original. Either way she names her best supported reading as the one to print.
- She gives a reading one point for each place where its word survives whole, and one more for each neighboring word that the place shares with the gap. Two shared words make a stock phrase.
- A word that fragments have completed is evidence. One that still lacks a letter isn't.
- At the end of each season, before the sieving, she publishes on each gap where one reading leads or is the only one left. Like the player, she prints once on a gap.
- A gap gets a third of its letters, rounded down, in the first winter after it's uncovered, and the rest in the next. The third winter fills every uncovered gap, and ends the game. A first fragment may leave only one of her readings.
- A stroke survives at a gap's edge only if it leaves at least two of her readings standing.
- A pencilled word is rubbed out if a fragment contradicts it or fills its gap.
- `winter` has to be typed twice in a row while anything is in pencil, or if I've spent no day this season. If both hold, only the pencil is mentioned, and two are still enough. A refused `brush` spends no day. Any line between the two, even a mistyped one, brings the warning back. A blank line is ignored.
- Each drawn line has a number, such as 1.2: the floor, then the line, counted from the panel's top on through the border. Nine gaps each have one line that hints at their word, which is their clue.
- `cite` gives a word in pencil a footnote, in place of any earlier one, and takes no day. She copies out the line, always with the same remark.
- A refused `cite` changes nothing, and gives the first reason that applies: it isn't a gap and then a line's number (two digits, each 1 to 9, around a dot); the gap is buried, mended or published by me; nothing is pencilled there; the line is buried or doesn't exist, which get the same reply; the line has an unmended gap, whoever has guessed at it; the line has my word whole.
- A pencilled footnote goes when its word goes: by `erase`, by a winter, or for a different word, when the reply says so. It stays through a refused word, the same word typed again, and a winter that its word survives.
- Publishing one gap that's buried, mended or published by me gets the reply that `cite` gives there. Any other `publish` that prints nothing says that nothing is pencilled there or, if the pencil is empty, that there's nothing to publish.
- A footnote is printed with its word, and stakes as many points again as the word has bracketed letters on that day. Once the word is confirmed, it's upheld if its line is the gap's clue, and otherwise it's beside the point and loses. It falls, and loses, as soon as the word is embarrassed. Until then it waits.
- Wherever my word's fate is listed, its footnote's follows on the next line. Reputations include footnotes, and the errata don't. Dr. Quarrie has none.
- When a gap that has a clue is mended, its entry in that winter's report ends with the clue's number and text, cited or not. If the clue is still buried, it says only that.
- `clue` gives the first reply that applies: it isn't exactly one gap, or the gap is buried, as for `study`; it's too soon; the gap has no clue; its clue is buried at the moment; the clue's number and text, as a winter puts it.
- It's too soon for `clue` unless the gap is mended, or a fragment has embarrassed a word that I published there without a footnote. A word that was only in pencil doesn't count, and nor does one of Dr. Quarrie's. An embarrassed word with a footnote waits for the mending, because of rule 9.
- A clue that's still buried when the game ends is never told.
- A winter or `clue` names one gap's clue even while my footnote on another, unmended gap cites that same line. It says nothing about that footnote.
- Her "You read them" needs the lead and at least five upheld footnotes. A lead with fewer gets "You've won", which a cautious player may earn without reading a floor.
