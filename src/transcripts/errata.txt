> brush 1

Floor 1: The Dolphin Court

Two dolphins tow a boat full of very small, very seasick people.
  +~^~^~^~^~^~^~^~^~^~^~^~^~^~^~^~^~^~^~^~^~^~^~^~^~^~^~^~^~^~^+
  |                   THANKS BE TO [..1a..]                    | 1.1
  |             WHO SENT DOLPHINS TO LEAD US HERE              | 1.2
  |                 WHEN WE WERE ONLY [..1b..]                 | 1.3
  |                        LAID BY VOW                         | 1.4
  +~^~^~^~^~^~^~^~^~^~^~^~^~^~^~^~^~^~^~^~^~^~^~^~^~^~^~^~^~^~^+

  1a  25 stones wide.
  1b  25 stones wide.

The border is still buried. Another 'brush 1' would clear it.

Season 1 of 3, with 4 days of digging left.

> brush 2

Floor 2: The House of Philo

A stout man, shown twice life size, is being admired by dolphins.
  +~^~^~^~^~^~^~^~^~^~^~^~^~^~^~^~^~^~^~^~^~^~^~^~^~^~^~^~^~^~^+
  |             PHILO MADE HIS FORTUNE IN [..2a..]             | 2.1
  |                  AND THE PEOPLE LOVE HIM                   | 2.2
  |                    THANKS BE TO NEREUS                     | 2.3
  |                      LAID BY [..2b..]                      | 2.4
  +~^~^~^~^~^~^~^~^~^~^~^~^~^~^~^~^~^~^~^~^~^~^~^~^~^~^~^~^~^~^+

  2a  23 stones wide.
  2b  13 stones wide.

The border is still buried. Another 'brush 2' would clear it.

Season 1 of 3, with 3 days of digging left.

> 1a hermes

Dr. Quarrie kneels with her ruler. "[HERMES] needs 26 stones, and the gap
has 25. A squeeze, but I've seen worse, and it suits the stroke."

  Yours  [HERMES]   No parallel on any floor so far.
                    If so: The town's patron was the god of merchants, and
                    of thieves.

  Rival  [NEREUS]   Compare THANKS BE TO NEREUS (floor 2).
                    If so: The town prayed to the Old Man of the Sea, as
                    fishing villages did.

  Rival  [HECATE]   No parallel on any floor so far.
                    If so: The town kept the witch goddess's rites, on the
                    beach, after dark.

"The parallels favor [NEREUS]. You may have your reasons, but I have
citations."

[HERMES] is pencilled in. 'publish 1a' would put it in print.

> 1b fishers

Dr. Quarrie kneels with her ruler. "[FISHERS] needs 26 stones, and the gap
has 25. A squeeze, but I've seen worse, and it suits the stroke."

  Yours  [FISHERS]  No parallel on any floor so far.
                    She has no history on file for this word.

  Rival  [PIRATES]  No parallel on any floor so far.
                    If so: Halcyra began as a robbers' nest, and was still
                    proud of it.

  Rival  [PRIESTS]  No parallel on any floor so far.
                    If so: Halcyra was a shrine first, and the town grew up
                    to feed pilgrims.

"It's certainly original. I should sooner print [PIRATES]."

[FISHERS] is pencilled in. 'publish 1b' would put it in print.

> publish all

[HERMES] goes to the printer for 1a, with 6 points at stake.
[FISHERS] goes to the printer for 1b, with 7 points at stake.

> winter

Dr. Quarrie catches the last post, and publishes [NEREUS] for 1a, [VOW] for
2b.

Winter. The spoil heap is dug over and sieved, and loose fragments come out
of it.

  1a  A fragment with NE on it joins the edge: NE[...]
      You: [HERMES] is an embarrassment, -6.
      Dr. Quarrie: [NEREUS] stands so far, with 6 at stake.

  1b  A fragment with TS on it joins the edge: [...]TS
      You: [FISHERS] is an embarrassment, -7.

  2a  A fragment with LS on it joins the edge: [...]LS

  2b  A fragment with V on it joins the edge: V[...]
      Dr. Quarrie: [VOW] stands so far, with 3 at stake.

Reputations: you -13, Dr. Quarrie 0 (9 at stake).

Season 2 of 3, with 5 days of digging left.

  1  The Dolphin Court         border still buried
  2  The House of Philo        border still buried   unpublished: 2a 2b
  3  The Baths                 buried
  4  The Lighthouse            buried
  5  The Poet's Dining Room    buried
  6  The Council Hall          buried
  7  The Shrine on the Point   opens in season 3
  8  The Tomb of Myrto         opens in season 3
  9  The Last Quay             opens in season 3

> winter

You haven't dug this season, and its 5 days would be lost. Type 'winter'
again to go on.

> winter

Dr. Quarrie catches the last post, and publishes [PRIES]TS for 1b, [PEAR]LS
for 2a.

Winter. The spoil heap is dug over and sieved, and loose fragments come out
of it.

  1a  The last pieces turn up, and the word is NEREUS.
      Dr. Quarrie: [NEREUS] is confirmed, +6.

  1b  The last pieces turn up, and the word is PRIESTS.
      Dr. Quarrie: [PRIES]TS is confirmed, +5.
      Its clue is still under the soil.

  2a  The last pieces turn up, and the word is PEARLS.
      Dr. Quarrie: [PEAR]LS is confirmed, +4.
      Its clue is still under the soil.

  2b  The last pieces turn up, and the word is VOW.
      Dr. Quarrie: [VOW] is confirmed, +3.

Reputations: you -13, Dr. Quarrie 18.

Season 3 of 3, with 5 days of digging left.

  1  The Dolphin Court         border still buried
  2  The House of Philo        border still buried
  3  The Baths                 buried
  4  The Lighthouse            buried
  5  The Poet's Dining Room    buried
  6  The Council Hall          buried
  7  The Shrine on the Point   buried
  8  The Tomb of Myrto         buried
  9  The Last Quay             buried

> winter

You haven't dug this season, and its 5 days would be lost. Type 'winter'
again to go on.

> winter

Winter. With no gaps to fill, you spend it washing potsherds.

A SHORT HISTORY OF HALCYRA, FROM ITS FLOORS

  NEREUS   The town prayed to the Old Man of the Sea, as fishing villages
           did.
           Erratum: you printed [HERMES] for 1a, so the guidebooks still
           say, "The town's patron was the god of merchants, and of
           thieves."
  PRIESTS  Halcyra was a shrine first, and the town grew up to feed
           pilgrims.
           Erratum: you printed [FISHERS] for 1b, which is still quoted at
           dinners.
  PEARLS   It grew rich on oyster beds, and on divers who seldom saw forty.
  VOW      Each floor pays a debt to heaven, promised in a storm.

The soil keeps 11 chapters for another expedition.

Reputations: you -13, Dr. Quarrie 18.

Dr. Quarrie sends you her book. You're thanked in a footnote, for holding
the ruler.

