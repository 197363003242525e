# Notes

## Open questions
- SPEC.md refuses a restoration only for its width. Should one that contradicts a partial stroke be refused too? Here it is, since a stroke is a piece of a surviving letter.
- How exactly must a restoration fit? Here it may be one stone over or under, since a mosaicist could crowd or spread a word a little.
- SPEC.md doesn't mention saving. A game is one sitting, and nothing is saved.

## Rules that must always hold
1. A letter that survives is never altered, by me, by my colleague or by a later find.
2. A letter that somebody restored is always shown in brackets.
3. My restoration is accepted only if it fits the gap's width.
4. My colleague argues only from what has been uncovered. She can't see what's still buried, and no guess, mine or hers, counts as evidence.
5. What I've published stays as I published it. It's confirmed only if the fragments spell it, and embarrassed only if they contradict it.
6. The game is fair: the word that was really there is always accepted, and the evidence for it can be uncovered before any fragment gives it away.
