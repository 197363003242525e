> brush 1

Floor 1: The Dolphin Court

Two dolphins tow a boat full of very small, very seasick people.
  +~^~^~^~^~^~^~^~^~^~^~^~^~^~^~^~^~^~^~^~^~^~^~^~^~^~^~^~^~^~^+
  |                   THANKS BE TO [..1a..]                    | 1.1
  |             WHO SENT DOLPHINS TO LEAD US HERE              | 1.2
  |                 WHEN WE WERE ONLY [..1b..]                 | 1.3
  |                        LAID BY LOT                         | 1.4
  +~^~^~^~^~^~^~^~^~^~^~^~^~^~^~^~^~^~^~^~^~^~^~^~^~^~^~^~^~^~^+

  1a  25 stones wide.
  1b  25 stones wide.

The border is still buried. Another 'brush 1' would clear it.

Season 1 of 3, with 4 days of digging left.

> brush 2

Floor 2: The House of Philo

A stout man, shown twice life size, is being admired by dolphins.
  +~^~^~^~^~^~^~^~^~^~^~^~^~^~^~^~^~^~^~^~^~^~^~^~^~^~^~^~^~^~^+
  |             PHILO MADE HIS FORTUNE IN [..2a..]             | 2.1
  |                  AND THE PEOPLE LOVE HIM                   | 2.2
  |                    THANKS BE TO HECATE                     | 2.3
  |                      LAID BY [..2b..]                      | 2.4
  +~^~^~^~^~^~^~^~^~^~^~^~^~^~^~^~^~^~^~^~^~^~^~^~^~^~^~^~^~^~^+

  2a  23 stones wide.
  2b  13 stones wide.

The border is still buried. Another 'brush 2' would clear it.

Season 1 of 3, with 3 days of digging left.

> study 1a

THANKS BE TO [..1a..]

  ###    ###  #     #:::::::::::::::::::::::
  #       #  # #    #:::::::::::::::::::::::
  ##      #  # #    #:::::::::::::::::::::::
  #       #  # #    #:::::::::::::::::::::::
  ###     #   #     #:::::::::::::::::::::::

Gap 1a is 25 stones wide, give or take one. Most letters need 4 stones, but
I needs 2, N needs 5, and M and W need 6.

At the left edge you can make out a full upright, so the first lost letter
is one of B D E F H I K L M N P R U W.

> 2a

PHILO MADE HIS FORTUNE IN [..2a..]

  ###    # #  #    ::::::::::::::::::::::
  #      # ## #    ::::::::::::::::::::::
  ##     # # ##    ::::::::::::::::::::::
  #      # #  #    ::::::::::::::::::::::
  ###    # #  #    ::::::::::::::::::::::

Gap 2a is 23 stones wide, give or take one. Most letters need 4 stones, but
I needs 2, N needs 5, and M and W need 6.

> 1a apollo

"[APOLLO] is the right length, but do look at the floor. At the left edge
you can make out a full upright, so the first lost letter is one of B D E F
H I K L M N P R U W." Refused.

> winter

Dr. Quarrie catches the last post, and publishes [HECATE] for 1a, [LOT] for
2b.

Winter. The spoil heap is dug over and sieved, and loose fragments come out
of it.

  1a  A fragment with HE on it joins the edge: HE[...]
      Dr. Quarrie: [HECATE] stands so far, with 6 at stake.

  1b  A fragment with PR on it joins the edge: PR[...]

  2a  A fragment with ER on it joins the edge: [...]ER

  2b  A fragment with T on it joins the edge: [...]T
      Dr. Quarrie: [LOT] stands so far, with 3 at stake.

Reputations: you 0, Dr. Quarrie 0 (9 at stake).

Season 2 of 3, with 5 days of digging left.

  1  The Dolphin Court         border still buried   unpublished: 1a 1b
  2  The House of Philo        border still buried   unpublished: 2a 2b
  3  The Baths                 buried
  4  The Lighthouse            buried
  5  The Poet's Dining Room    buried
  6  The Council Hall          buried
  7  The Shrine on the Point   opens in season 3
  8  The Tomb of Myrto         opens in season 3
  9  The Last Quay             opens in season 3

> 1a hecate

Dr. Quarrie kneels with her ruler. "HE[CATE] needs 16 stones, and the gap
has 17. A little loose, but it will do."

  Yours  HE[CATE]   Compare THANKS BE TO HECATE (floor 2).
                    If so: The town kept the witch goddess's rites, on the
                    beach, after dark.

  Rival  HE[RMES]   No parallel on any floor so far.
                    If so: The town's patron was the god of merchants, and
                    of thieves.

"The parallels are on your side. I'd have said it myself, given a moment."

HE[CATE] is pencilled in. 'publish 1a' would put it in print.

> study 1a

THANKS BE TO HE[CATE]

  ###  #     # # ### ::::::::::::::::
   #  # #    # # #   ::::::::::::::::
   #  # #    ### ##  ::::::::::::::::
   #  # #    # # #   ::::::::::::::::
   #   #     # # ### ::::::::::::::::

Gap 1a is 17 stones wide, give or take one. Most letters need 4 stones, but
I needs 2, N needs 5, and M and W need 6.

> study 2a

PHILO MADE HIS FORTUNE IN [..2a..]ER

  ###    # #  #    :::::::::::::: ### ##
  #      # ## #    :::::::::::::: #   # #
  ##     # # ##    :::::::::::::: ##  ##
  #      # #  #    :::::::::::::: #   # #
  ###    # #  #    :::::::::::::: ### # #

Gap 2a is 15 stones wide, give or take one. Most letters need 4 stones, but
I needs 2, N needs 5, and M and W need 6.

