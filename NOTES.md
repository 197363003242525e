# Notes

## Open questions
- Should a short word be taken for the missing letters when it begins or ends with the surviving ones? With HE[...] on the floor, `1a hera` is too narrow as a whole word, so it's pencilled in as HE[HERA], over any earlier word. She could refuse it as HE[RA] instead, but then missing letters that repeat the surviving ones would have to be typed as a whole word. `1a zeus` would still give HE[ZEUS], since she can't tell a word from loose letters.
- Which letters are outside brackets that don't pair up? Here a `[` that's never closed runs to the end, so `[cate` is `[cate]`. A `]` that was never opened encloses nothing, so `cate]` is a whole word.

## Rules that must always hold
1. A letter that survives is never altered, by me, by my colleague or by a later find.
2. A letter that somebody restored is always shown in brackets.
3. My restoration is accepted only if it fits the gap's width.
4. My colleague argues only from what has been uncovered. She can't see what's still buried, and no guess, mine or hers, counts as evidence.
5. What I've published stays as I published it. It's confirmed only if the fragments spell it, and embarrassed only if they contradict it.
6. The game is fair: the word that was really there is always accepted, and the evidence for it can be uncovered before any fragment gives it away.
7. My colleague never calls a word original if she has a parallel for it, and never says that my word is the wrong kind of word.
8. If I type brackets with a letter outside them, what's pencilled in is the very word that I typed, or nothing.

## Other rules
- For now a game is one sitting, and nothing is saved.
- A season has five days and opens three floors, so one of its six panels and borders has to wait. Earlier floors stay open, and unused days are lost.
- Each gap lies within one word. Any letters that fit are accepted, even if they spell nothing, and either the whole word or just its missing letters may be typed.
- A word may be one stone over or under the gap's width. One that contradicts a partial stroke is refused.
- A word agrees with a gap if, with its brackets taken out, it has the surviving letters in their places and at least one letter more.
- An entry that has brackets, with a letter outside them, is a whole word. If it agrees, it's tested as usual, wherever its brackets were put. If not, she refuses it by pointing to the surviving letters.
- Any other entry that doesn't agree is taken as the missing letters, unless it's too wide for that, when she points to the surviving letters too. One that agrees is taken as the whole word, unless it fits only as the missing letters.
- An entry with no letters, or with anything but letters and brackets, gets the reply about A to Z. No refusal disturbs a word that's already in pencil.
- Dr. Quarrie knows three readings for each gap, which are the same in every town. One of them is true, and she isn't told which. She offers those that fit.
- Of an accepted word that isn't one of those three, she says that it has a parallel if it has any, and otherwise that it's original. Either way she names her best supported reading as the one to print.
- She gives a reading one point for each place where its word survives whole, and one more for each neighboring word that the place shares with the gap. Two shared words make a stock phrase.
- A word that fragments have completed is evidence. One that still lacks a letter isn't.
- At the end of each season, before the sieving, she publishes on each gap where one reading leads or is the only one left. Like the player, she prints once on a gap.
- A gap gets a third of its letters, rounded down, in the first winter after it's uncovered, and the rest in the next. The third winter fills every uncovered gap, and ends the game.
- A stroke survives at a gap's edge only if it leaves at least two of her readings standing.
- A pencilled word is rubbed out if a fragment contradicts it or fills its gap. So `winter` has to be typed twice in a row while anything is in pencil. Any line between the two, even a mistyped one, brings the warning back. A blank line is ignored.
