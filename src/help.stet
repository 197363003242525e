// What the game says about itself: the title, the welcome and the reply to `help`.
import ./page { Page, fits_screen }

const title = [
  `              ,                             ,`,
  `         __.-'(__                         __)'-.__`,
  `     _.-'  o     '-.     WORDS UNDER   .-'     o  '-._`,
  `    '--.__   _,--._ \   THE DOLPHINS  / _.--,_   __.--'`,
  `          '\(      ) )               ( (      )/'`,
  `  ~^~^~^~^~^~^~^~ /_^_\ ~^~^~^~^~^~ /_^_\ ~^~^~^~^~^~^~^~`,
]

const commands = [
  ("map", "see the site, and how many days are left"),
  ("brush 1", "spend a day on floor 1: its panel first, then its border"),
  ("look 1", "read floor 1 again"),
  ("study 1a", "see gap 1a stone by stone (or just type '1a')"),
  ("ask 1a", "hear Dr. Quarrie on the gap's parallels"),
  ("restore 1a WORD", "propose a word, in pencil (or just '1a WORD')"),
  ("cite 1a 1.2", "footnote the word in pencil at 1a with line 1.2"),
  ("erase 1a", "rub out a pencilled word"),
  ("publish 1a", "print a pencilled word, for good (or 'publish all')"),
  ("clue 1a", "ask which line hinted at gap 1a, unless it's too soon"),
  ("journal", "see what's in print, and whose reputation is higher"),
  ("winter", "end the season, and sieve the spoil for fragments"),
  ("quit", "go home. Nothing is saved"),
]

pub fn welcome(seed: Int) -> Text {
  claim fits_screen(result)

  var page = Page()
  for line in title { page.row(line) }
  page.say(
    "A winter storm has bared the pavements of Halcyra, a seaside town that no history mentions."
      + " You have three summers, a soft brush and no qualifications."
  )
  page.say(
    "You also have Dr. Hester Quarrie, who owns a ruler and a card index. She knows every phrase on"
      + " every floor that's been cleared, and has never once stopped to think what they say."
      + " When a line tells you more than it tells her, 'cite' it."
  )
  page.say("This is town number {seed}. Start with 'brush 1', or type 'help'.")
  page.text()
}

pub fn instructions(edit page: Page) {
  for (example, purpose) in commands { page.item("  {example.pad_end(18)}", purpose) }
  page.say(
    "Each letter that you publish in brackets wins a point if fragments confirm the word, and loses"
      + " one if they contradict it. Every winter fills in more of each gap, which leaves less to"
      + " win. Only brushing takes time."
  )
  page.say(
    "Half the gaps have a clue: one line, on some floor, that hints at the word without using it."
      + " The other half have none. If you think you've found one, 'cite' it before you publish."
      + " The footnote stakes as many points again as the word. It wins them if the word is"
      + " confirmed and the line is its clue, and otherwise loses them."
  )
  page.say(
    "Dr. Quarrie publishes too. She's sound on stock phrases, but she only counts words. To beat"
      + " her, read what the floors are saying. To make her admit that you did, finish ahead with"
      + " at least five footnotes upheld."
  )
}
