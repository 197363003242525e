> brush 1

Floor 1: The Dolphin Court

Two dolphins tow a boat full of very small, very seasick people.
  +~^~^~^~^~^~^~^~^~^~^~^~^~^~^~^~^~^~^~^~^~^~^~^~^~^~^~^~^~^~^+
  |                   THANKS BE TO [..1a..]                    | 1.1
  |             WHO SENT DOLPHINS TO LEAD US HERE              | 1.2
  |                 WHEN WE WERE ONLY [..1b..]                 | 1.3
  |                        LAID BY LOT                         | 1.4
  +~^~^~^~^~^~^~^~^~^~^~^~^~^~^~^~^~^~^~^~^~^~^~^~^~^~^~^~^~^~^+

  1a  25 stones wide.
  1b  25 stones wide.

The border is still buried. Another 'brush 1' would clear it.

Season 1 of 3, with 4 days of digging left.

> brush 2

Floor 2: The House of Philo

A stout man, shown twice life size, is being admired by dolphins.
  +~^~^~^~^~^~^~^~^~^~^~^~^~^~^~^~^~^~^~^~^~^~^~^~^~^~^~^~^~^~^+
  |             PHILO MADE HIS FORTUNE IN [..2a..]             | 2.1
  |                  AND THE PEOPLE LOVE HIM                   | 2.2
  |                    THANKS BE TO HECATE                     | 2.3
  |                      LAID BY [..2b..]                      | 2.4
  +~^~^~^~^~^~^~^~^~^~^~^~^~^~^~^~^~^~^~^~^~^~^~^~^~^~^~^~^~^~^+

  2a  23 stones wide.
  2b  13 stones wide.

The border is still buried. Another 'brush 2' would clear it.

Season 1 of 3, with 3 days of digging left.

> 1a hecate

Dr. Quarrie kneels with her ruler. "[HECATE] needs 24 stones, and the gap
has 25. A little loose, but it will do, and it suits the stroke."

  Yours  [HECATE]   Compare THANKS BE TO HECATE (floor 2).
                    If so: The town kept the witch goddess's rites, on the
                    beach, after dark.

  Rival  [NEREUS]   No parallel on any floor so far.
                    If so: The town prayed to the Old Man of the Sea, as
                    fishing villages did.

  Rival  [HERMES]   No parallel on any floor so far.
                    If so: The town's patron was the god of merchants, and
                    of thieves.

"The parallels are on your side. I'd have said it myself, given a moment."

[HECATE] is pencilled in. 'publish 1a' would put it in print.

> 2b lot

Dr. Quarrie kneels with her ruler. "[LOT] needs 12 stones, and the gap has
13. A little loose, but it will do, and it suits the stroke."

  Yours  [LOT]      Compare LAID BY LOT (floor 1).
                    If so: Each year a name was drawn from a jar, and the
                    loser bought a floor.

  Rival  [LAW]      No parallel on any floor so far.
                    If so: The rich were made to pave the town, so every
                    floor is a tax return.

"The parallels are on your side. I'd have said it myself, given a moment."

[LOT] is pencilled in. 'publish 2b' would put it in print.

> publish all

[HECATE] goes to the printer for 1a, with 6 points at stake.
[LOT] goes to the printer for 2b, with 3 points at stake.

> winter

Dr. Quarrie catches the last post, and publishes [HECATE] for 1a, [LOT] for
2b.

Winter. The spoil heap is dug over and sieved, and loose fragments come out
of it.

  1a  A fragment with HE on it joins the edge: HE[...]
      You: [HECATE] stands so far, with 6 at stake.
      Dr. Quarrie: [HECATE] stands so far, with 6 at stake.

  1b  A fragment with PR on it joins the edge: PR[...]

  2a  A fragment with ER on it joins the edge: [...]ER

  2b  A fragment with T on it joins the edge: [...]T
      You: [LOT] stands so far, with 3 at stake.
      Dr. Quarrie: [LOT] stands so far, with 3 at stake.

Reputations: you 0 (9 at stake), Dr. Quarrie 0 (9 at stake).

Season 2 of 3, with 5 days of digging left.

  1  The Dolphin Court         border still buried   unpublished: 1b
  2  The House of Philo        border still buried   unpublished: 2a
  3  The Baths                 buried
  4  The Lighthouse            buried
  5  The Poet's Dining Room    buried
  6  The Council Hall          buried
  7  The Shrine on the Point   opens in season 3
  8  The Tomb of Myrto         opens in season 3
  9  The Last Quay             opens in season 3

> 1b priests

Dr. Quarrie kneels with her ruler. "PR[IESTS] needs 18 stones, and the gap
has 17. A squeeze, but I've seen worse."

  Yours  PR[IESTS]  No parallel on any floor so far.
                    If so: Halcyra was a shrine first, and the town grew up
                    to feed pilgrims.

"I've tried to find a rival that fits, and I can't. How dull."

PR[IESTS] is pencilled in. 'publish 1b' would put it in print.

> 2a silver

Dr. Quarrie kneels with her ruler. "[SILV]ER needs 14 stones, and the gap
has 15. A little loose, but it will do."

  Yours  [SILV]ER   No parallel on any floor so far.
                    If so: It grew rich on a mine in the hills, and the
                    harbor was a sideline.

"I've tried to find a rival that fits, and I can't. How dull."

[SILV]ER is pencilled in. 'publish 2a' would put it in print.

> publish all

PR[IESTS] goes to the printer for 1b, with 5 points at stake.
[SILV]ER goes to the printer for 2a, with 4 points at stake.

> winter

You haven't dug this season, and its 5 days would be lost. Type 'winter'
again to go on.

> winter

Dr. Quarrie catches the last post, and publishes PR[IESTS] for 1b, [SILV]ER
for 2a.

Winter. The spoil heap is dug over and sieved, and loose fragments come out
of it.

  1a  The last pieces turn up, and the word is HECATE.
      You: [HECATE] is confirmed, +6.
      Dr. Quarrie: [HECATE] is confirmed, +6.

  1b  The last pieces turn up, and the word is PRIESTS.
      You: PR[IESTS] is confirmed, +5.
      Dr. Quarrie: PR[IESTS] is confirmed, +5.
      Its clue is still under the soil.

  2a  The last pieces turn up, and the word is SILVER.
      You: [SILV]ER is confirmed, +4.
      Dr. Quarrie: [SILV]ER is confirmed, +4.
      Its clue is still under the soil.

  2b  The last pieces turn up, and the word is LOT.
      You: [LOT] is confirmed, +3.
      Dr. Quarrie: [LOT] is confirmed, +3.

Reputations: you 18, Dr. Quarrie 18.

Season 3 of 3, with 5 days of digging left.

  1  The Dolphin Court         border still buried
  2  The House of Philo        border still buried
  3  The Baths                 buried
  4  The Lighthouse            buried
  5  The Poet's Dining Room    buried
  6  The Council Hall          buried
  7  The Shrine on the Point   buried
  8  The Tomb of Myrto         buried
  9  The Last Quay             buried

> winter

You haven't dug this season, and its 5 days would be lost. Type 'winter'
again to go on.

> winter

Winter. With no gaps to fill, you spend it washing potsherds.

A SHORT HISTORY OF HALCYRA, FROM ITS FLOORS

  HECATE   The town kept the witch goddess's rites, on the beach, after
           dark.
  PRIESTS  Halcyra was a shrine first, and the town grew up to feed
           pilgrims.
  SILVER   It grew rich on a mine in the hills, and the harbor was a
           sideline.
  LOT      Each year a name was drawn from a jar, and the loser bought a
           floor.

The soil keeps 11 chapters for another expedition.

Reputations: you 18, Dr. Quarrie 18.

"A dead heat," says Dr. Quarrie. "We shall have to find another town."

> map
