> brush 1

Floor 1: The Dolphin Court

Two dolphins tow a boat full of very small, very seasick people.
  +~^~^~^~^~^~^~^~^~^~^~^~^~^~^~^~^~^~^~^~^~^~^~^~^~^~^~^~^~^~^+
  |                   THANKS BE TO [..1a..]                    | 1.1
  |             WHO SENT DOLPHINS TO LEAD US HERE              | 1.2
  |                 WHEN WE WERE ONLY [..1b..]                 | 1.3
  |                        LAID BY LOT                         | 1.4
  +~^~^~^~^~^~^~^~^~^~^~^~^~^~^~^~^~^~^~^~^~^~^~^~^~^~^~^~^~^~^+

  1a  25 stones wide.
  1b  25 stones wide.

The border is still buried. Another 'brush 1' would clear it.

Season 1 of 3, with 4 days of digging left.

> ask 1a

Dr. Quarrie opens her card index. "The line wants the name of a god. No
stock phrase matches yet."

"I shan't commit myself. One might try [NEREUS], if one liked risk."

> brush 2

Floor 2: The House of Philo

A stout man, shown twice life size, is being admired by dolphins.
  +~^~^~^~^~^~^~^~^~^~^~^~^~^~^~^~^~^~^~^~^~^~^~^~^~^~^~^~^~^~^+
  |             PHILO MADE HIS FORTUNE IN [..2a..]             | 2.1
  |                  AND THE PEOPLE LOVE HIM                   | 2.2
  |                    THANKS BE TO HECATE                     | 2.3
  |                      LAID BY [..2b..]                      | 2.4
  +~^~^~^~^~^~^~^~^~^~^~^~^~^~^~^~^~^~^~^~^~^~^~^~^~^~^~^~^~^~^+

  2a  23 stones wide.
  2b  13 stones wide.

The border is still buried. Another 'brush 2' would clear it.

Season 1 of 3, with 3 days of digging left.

> brush 2

Floor 2: The House of Philo

A stout man, shown twice life size, is being admired by dolphins.
  +~^~^~^~^~^~^~^~^~^~^~^~^~^~^~^~^~^~^~^~^~^~^~^~^~^~^~^~^~^~^+
  |             PHILO MADE HIS FORTUNE IN [..2a..]             | 2.1
  |                  AND THE PEOPLE LOVE HIM                   | 2.2
  |                    THANKS BE TO HECATE                     | 2.3
  |                      LAID BY [..2b..]                      | 2.4
  +~^~^~^~^~^~^~^~^~^~^~^~^~^~^~^~^~^~^~^~^~^~^~^~^~^~^~^~^~^~^+

Money bags, alternating with slightly larger money bags.
  +------------------------------------------------------------+
  |              NO PIRATES EVER TOUCHED MY GOLD               | 2.5
  |                    THANKS BE TO FORTUNE                    | 2.6
  +------------------------------------------------------------+

  2a  23 stones wide.
  2b  13 stones wide.

Season 1 of 3, with 2 days of digging left.

> brush 2

That floor is as clean as it will ever be.

> ask 1a

Dr. Quarrie opens her card index. "The line wants the name of a god. I have
these on file."

  * THANKS BE TO HECATE (floor 2): it would fit here
  * THANKS BE TO FORTUNE (floor 2): too wide for this gap

"As things stand, I would print [HECATE]."

  Hers   [HECATE]   Compare THANKS BE TO HECATE (floor 2).
                    If so: The town kept the witch goddess's rites, on the
                    beach, after dark.

> ask 1b

Dr. Quarrie opens her card index. "The line wants a word for people, in the
plural. No stock phrase matches yet."

"As things stand, I would print [PIRATES]."

  Hers   [PIRATES]  Compare PIRATES (floor 2).
                    If so: Halcyra began as a robbers' nest, and was still
                    proud of it.

> winter

Dr. Quarrie catches the last post, and publishes [HECATE] for 1a, [PIRATES]
for 1b, [LOT] for 2b.

Winter. The spoil heap is dug over and sieved, and loose fragments come out
of it.

  1a  A fragment with HE on it joins the edge: HE[...]
      Dr. Quarrie: [HECATE] stands so far, with 6 at stake.

  1b  A fragment with PR on it joins the edge: PR[...]
      Dr. Quarrie: [PIRATES] is an embarrassment, -7.

  2a  A fragment with ER on it joins the edge: [...]ER

  2b  A fragment with T on it joins the edge: [...]T
      Dr. Quarrie: [LOT] stands so far, with 3 at stake.

Reputations: you 0, Dr. Quarrie -7 (9 at stake).

Season 2 of 3, with 5 days of digging left.

  1  The Dolphin Court         border still buried   unpublished: 1a 1b
  2  The House of Philo        clear                 unpublished: 2a 2b
  3  The Baths                 buried
  4  The Lighthouse            buried
  5  The Poet's Dining Room    buried
  6  The Council Hall          buried
  7  The Shrine on the Point   opens in season 3
  8  The Tomb of Myrto         opens in season 3
  9  The Last Quay             opens in season 3

> ask 1a

Dr. Quarrie opens her card index. "The line wants the name of a god. I have
these on file."

  * THANKS BE TO HECATE (floor 2): it would fit here
  * THANKS BE TO FORTUNE (floor 2): the surviving letters rule it out here

"As things stand, I would print HE[CATE]."

  Hers   HE[CATE]   Compare THANKS BE TO HECATE (floor 2).
                    If so: The town kept the witch goddess's rites, on the
                    beach, after dark.

