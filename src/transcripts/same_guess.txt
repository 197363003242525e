> brush 2

Floor 2: The House of Philo

A stout man, shown twice life size, is being admired by dolphins.
  +~^~^~^~^~^~^~^~^~^~^~^~^~^~^~^~^~^~^~^~^~^~^~^~^~^~^~^~^~^~^+
  |             PHILO MADE HIS FORTUNE IN [..2a..]             | 2.1
  |                  AND THE PEOPLE LOVE HIM                   | 2.2
  |                    THANKS BE TO HECATE                     | 2.3
  |                      LAID BY [..2b..]                      | 2.4
  +~^~^~^~^~^~^~^~^~^~^~^~^~^~^~^~^~^~^~^~^~^~^~^~^~^~^~^~^~^~^+

  2a  23 stones wide.
  2b  13 stones wide.

The border is still buried. Another 'brush 2' would clear it.

Season 1 of 3, with 4 days of digging left.

> brush 3

Floor 3: The Baths

A dolphin holds out a towel. A drain has swallowed part of the text.
  +~^~^~^~^~^~^~^~^~^~^~^~^~^~^~^~^~^~^~^~^~^~^~^~^~^~^~^~^~^~^+
  |               THE [..3a..] GAVE THESE BATHS                | 3.1
  |           PHILO AND HIS MINERS MUST RINSE FIRST            | 3.2
  |                      LAID BY [..3b..]                      | 3.3
  +~^~^~^~^~^~^~^~^~^~^~^~^~^~^~^~^~^~^~^~^~^~^~^~^~^~^~^~^~^~^+

  3a  24 stones wide.
  3b  13 stones wide.

The border is still buried. Another 'brush 3' would clear it.

Season 1 of 3, with 3 days of digging left.

> 2b law

Dr. Quarrie kneels with her ruler. "[LAW] needs 14 stones, and the gap has
13. A squeeze, but I've seen worse, and it suits the stroke."

  Yours  [LAW]      No parallel on any floor so far.
                    If so: The rich were made to pave the town, so every
                    floor is a tax return.

  Rival  [LOT]      No parallel on any floor so far.
                    If so: Each year a name was drawn from a jar, and the
                    loser bought a floor.

"On the wording, [LOT] is every bit as good. You're guessing, or you've
noticed something."

[LAW] is pencilled in. 'publish 2b' would put it in print.

> publish 2b

[LAW] goes to the printer for 2b, with 3 points at stake.

> 3b law

Dr. Quarrie kneels with her ruler. "[LAW] needs 14 stones, and the gap has
13. A squeeze, but I've seen worse, and it suits the stroke."

  Yours  [LAW]      No parallel on any floor so far.
                    If so: The rich were made to pave the town, so every
                    floor is a tax return.

  Rival  [LOT]      No parallel on any floor so far.
                    If so: Each year a name was drawn from a jar, and the
                    loser bought a floor.

"On the wording, [LOT] is every bit as good. You're guessing, or you've
noticed something."

"And it's no use pointing at 2b. What's in brackets is a guess, and a guess
is not a parallel."

[LAW] is pencilled in. 'publish 3b' would put it in print.

> ask 3b

Dr. Quarrie opens her card index. "The line wants the reason why a floor
gets laid. No stock phrase matches yet."

"I shan't commit myself. One might try [LAW], if one liked risk."

> 3a wwwwwwwwwwwwwwwwwwwwwwwwwwwwwwwwwwwwwwwwwwwwwwwwwwwwwwwwwwwwwwwwwwwwwwwwwwwwwwww

"[WWWWWWWWWWWWWWWWWWWWWWWWWWWWWWWWWWWWWWWWWWWWWWWWWWWWWWWWWWWWWWWWWWWWWWWWWW
WWWWWW]
needs 480 stones, and the gap has 24. Were you planning to move the wall?"
Refused.

