> winter

You haven't dug this season, and its 5 days would be lost. Type 'winter'
again to go on.

> winter

Winter. With no gaps to fill, you spend it washing potsherds.

Reputations: you 0, Dr. Quarrie 0.

Season 2 of 3, with 5 days of digging left.

  1  The Dolphin Court         buried
  2  The House of Philo        buried
  3  The Baths                 buried
  4  The Lighthouse            buried
  5  The Poet's Dining Room    buried
  6  The Council Hall          buried
  7  The Shrine on the Point   opens in season 3
  8  The Tomb of Myrto         opens in season 3
  9  The Last Quay             opens in season 3

> brush 4

Floor 4: The Lighthouse

A tower in black and gold. The dolphins look up at it, or past it.
  +~^~^~^~^~^~^~^~^~^~^~^~^~^~^~^~^~^~^~^~^~^~^~^~^~^~^~^~^~^~^+
  |            THIS LAMP WAS LIT TO [..4a..] SHIPS             | 4.1
  |                IN THE YEAR OF THE [..4b..]                 | 4.2
  |               SINK ANY BOAT FROM THE ISLANDS               | 4.3
  |                      TITUS MADE THIS                       | 4.4
  +~^~^~^~^~^~^~^~^~^~^~^~^~^~^~^~^~^~^~^~^~^~^~^~^~^~^~^~^~^~^+

  4a  21 stones wide.
  4b  21 stones wide.

The border is still buried. Another 'brush 4' would clear it.

Season 2 of 3, with 4 days of digging left.

> brush 5

Floor 5: The Poet's Dining Room

A man on a rock gazes out to sea. A dolphin appears to be yawning.
  +~^~^~^~^~^~^~^~^~^~^~^~^~^~^~^~^~^~^~^~^~^~^~^~^~^~^~^~^~^~^+
  |                     [..5a..] MADE THIS                     | 5.1
  |                  IN THE YEAR OF THE WHALE                  | 5.2
  |        ALL NIGHT I WATCH THE HARBOR FOR MY [..5b..]        | 5.3
  +~^~^~^~^~^~^~^~^~^~^~^~^~^~^~^~^~^~^~^~^~^~^~^~^~^~^~^~^~^~^+

  5a  18 stones wide.
  5b  15 stones wide.

The border is still buried. Another 'brush 5' would clear it.

Season 2 of 3, with 3 days of digging left.

> ask 5a

Dr. Quarrie opens her card index. "The line wants a mosaicist's name. I have
these on file."

  * TITUS MADE THIS (floor 4): it has the width, but not the stroke

"I shan't commit myself. One might try [DORIS], if one liked risk."

> study 5a

[..5a..] MADE THIS

  #::::::::::::::::    #   #  #  ##  ###
  #::::::::::::::::    ## ## # # # # #
  #::::::::::::::::    # # # ### # # ##
  #::::::::::::::::    #   # # # # # #
  #::::::::::::::::    #   # # # ##  ###

Gap 5a is 18 stones wide, give or take one. Most letters need 4 stones, but
I needs 2, N needs 5, and M and W need 6.

At the left edge you can make out a full upright, so the first lost letter
is one of B D E F H I K L M N P R U W.

> winter

Dr. Quarrie catches the last post, and publishes [WHALE] for 4b.

Winter. The spoil heap is dug over and sieved, and loose fragments come out
of it.

  4a  A fragment with C on it joins the edge: C[...]

  4b  A fragment with W on it joins the edge: W[...]
      Dr. Quarrie: [WHALE] stands so far, with 5 at stake.

  5a  A fragment with S on it joins the edge: [...]S

  5b  A fragment with D on it joins the edge: [...]D

Reputations: you 0, Dr. Quarrie 0 (5 at stake).

Season 3 of 3, with 5 days of digging left.

  1  The Dolphin Court         buried
  2  The House of Philo        buried
  3  The Baths                 buried
  4  The Lighthouse            border still buried   unpublished: 4a 4b
  5  The Poet's Dining Room    border still buried   unpublished: 5a 5b
  6  The Council Hall          buried
  7  The Shrine on the Point   buried
  8  The Tomb of Myrto         buried
  9  The Last Quay             buried

> brush 7

Floor 7: The Shrine on the Point

The finest floor yet: nine dolphins, with eyes of real shell.
  +~^~^~^~^~^~^~^~^~^~^~^~^~^~^~^~^~^~^~^~^~^~^~^~^~^~^~^~^~^~^+
  |            EACH SPRING WE [..7a..] THE DOLPHINS            | 7.1
  |              AND TRUST OUR SONS TO THE WAVES               | 7.2
  |           YOU WHO ARE LOST GO WITH THE [..7b..]            | 7.3
  +~^~^~^~^~^~^~^~^~^~^~^~^~^~^~^~^~^~^~^~^~^~^~^~^~^~^~^~^~^~^+

  7a  16 stones wide.
  7b  18 stones wide.

The border is still buried. Another 'brush 7' would clear it.

Season 3 of 3, with 4 days of digging left.

> brush 7

Floor 7: The Shrine on the Point

The finest floor yet: nine dolphins, with eyes of real shell.
  +~^~^~^~^~^~^~^~^~^~^~^~^~^~^~^~^~^~^~^~^~^~^~^~^~^~^~^~^~^~^+
  |            EACH SPRING WE [..7a..] THE DOLPHINS            | 7.1
  |              AND TRUST OUR SONS TO THE WAVES               | 7.2
  |           YOU WHO ARE LOST GO WITH THE [..7b..]            | 7.3
  +~^~^~^~^~^~^~^~^~^~^~^~^~^~^~^~^~^~^~^~^~^~^~^~^~^~^~^~^~^~^+

Garlands, and a child's footprint in the mortar.
  +------------------------------------------------------------+
  |               THE POOR MAY PRAY FOR NOTHING                | 7.4
  |                 STRANGER GO WITH THE GODS                  | 7.5
  +------------------------------------------------------------+

  7a  16 stones wide.
  7b  18 stones wide.

Season 3 of 3, with 3 days of digging left.

> ask 7b

Dr. Quarrie opens her card index. "The line wants something that comes and
goes. I have these on file."

  * GO WITH THE GODS (floor 7): too narrow for this gap

"I shan't commit myself. One might try [WIND], if one liked risk."

> brush 8

Floor 8: The Tomb of Myrto

An old woman rides a dolphin, sidesaddle, with evident impatience.
  +~^~^~^~^~^~^~^~^~^~^~^~^~^~^~^~^~^~^~^~^~^~^~^~^~^~^~^~^~^~^+
  |          HERE LIES MYRTO FORTY YEARS OUR [..8a..]          | 8.1
  |              SHE LEFT HER ALL TO THE [..8b..]              | 8.2
  |           EACH SPRING SHE THREW THE FIRST SPRAT            | 8.3
  |                      GO WITH THE WIND                      | 8.4
  +~^~^~^~^~^~^~^~^~^~^~^~^~^~^~^~^~^~^~^~^~^~^~^~^~^~^~^~^~^~^+

  8a  19 stones wide.
  8b  17 stones wide.

The border is still buried. Another 'brush 8' would clear it.

Season 3 of 3, with 2 days of digging left.

> brush 9

Floor 9: The Last Quay

One dolphin, in pebbles and broken pots. It's heading out to sea.
  +~^~^~^~^~^~^~^~^~^~^~^~^~^~^~^~^~^~^~^~^~^~^~^~^~^~^~^~^~^~^+
  |              WE LEAVE HALCYRA TO THE [..9a..]              | 9.1
  |           AND THE KEYS TO THE POOR AS MYRTO DID            | 9.2
  |              LITTLE TOWN GO WITH THE [..9b..]              | 9.3
  +~^~^~^~^~^~^~^~^~^~^~^~^~^~^~^~^~^~^~^~^~^~^~^~^~^~^~^~^~^~^+

  9a  22 stones wide.
  9b  18 stones wide.

The border is still buried. Another 'brush 9' would clear it.

Season 3 of 3, with 1 day of digging left.

> brush 9

Floor 9: The Last Quay

One dolphin, in pebbles and broken pots. It's heading out to sea.
  +~^~^~^~^~^~^~^~^~^~^~^~^~^~^~^~^~^~^~^~^~^~^~^~^~^~^~^~^~^~^+
  |              WE LEAVE HALCYRA TO THE [..9a..]              | 9.1
  |           AND THE KEYS TO THE POOR AS MYRTO DID            | 9.2
  |              LITTLE TOWN GO WITH THE [..9b..]              | 9.3
  +~^~^~^~^~^~^~^~^~^~^~^~^~^~^~^~^~^~^~^~^~^~^~^~^~^~^~^~^~^~^+

The pattern stops halfway round. A heap of unused stones lies by it.
  +------------------------------------------------------------+
  |             EACH MORNING WE DIG OUT OUR DOORS              | 9.4
  |           WHOEVER FINDS THIS WE WERE HAPPY HERE            | 9.5
  +------------------------------------------------------------+

  9a  22 stones wide.
  9b  18 stones wide.

Season 3 of 3, with 0 days of digging left.

> brush 8

There are no days of digging left this season. Type 'winter' when you're
ready.

