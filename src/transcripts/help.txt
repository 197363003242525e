> help

  map               see the site, and how many days are left
  brush 1           spend a day on floor 1: its panel first, then its border
  look 1            read floor 1 again
  study 1a          see gap 1a stone by stone (or just type '1a')
  ask 1a            hear Dr. Quarrie on the gap's parallels
  restore 1a WORD   propose a word, in pencil (or just '1a WORD')
  cite 1a 1.2       footnote the word in pencil at 1a with line 1.2
  erase 1a          rub out a pencilled word
  publish 1a        print a pencilled word, for good (or 'publish all')
  clue 1a           ask which line hinted at gap 1a, unless it's too soon
  journal           see what's in print, and whose reputation is higher
  winter            end the season, and sieve the spoil for fragments
  quit              go home. Nothing is saved

Each letter that you publish in brackets wins a point if fragments confirm
the word, and loses one if they contradict it. Every winter fills in more of
each gap, which leaves less to win. Only brushing takes time.

Half the gaps have a clue: one line, on some floor, that hints at the word
without using it. The other half have none. If you think you've found one,
'cite' it before you publish. The footnote stakes as many points again as
the word. It wins them if the word is confirmed and the line is its clue,
and otherwise loses them.

Dr. Quarrie publishes too. She's sound on stock phrases, but she only counts
words. To beat her, read what the floors are saying. To make her admit that
you did, finish ahead with at least five footnotes upheld.

> journal

Proceedings of the Halcyra Antiquarian Society

  Nothing has been published yet.

Reputations: you 0, Dr. Quarrie 0.

> look 2

Floor 2: The House of Philo

It's still under the soil.

> look 10

Which floor? They're numbered 1 to 9, as in 'brush 1' or 'look 1'.

> study

Which gap? Give its floor and its letter, as in 1a.

> quit

You pull the tarpaulins over the dolphins, and go home.

> map
