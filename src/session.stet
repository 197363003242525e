// One sitting of the game: a line comes in, and a reply goes out.
import ./command { Command }
import ./floors { Floor, GapId }
import ./game { Game, NotOpen }
import ./gap { Objection }
import ./page { Page }
import ./talk
import ./view

const title = [
  `              ,                             ,`,
  `         __.-'(__                         __)'-.__`,
  `     _.-'  o     '-.     WORDS UNDER   .-'     o  '-._`,
  `    '--.__   _,--._ \   THE DOLPHINS  / _.--,_   __.--'`,
  `          '\(      ) )               ( (      )/'`,
  `  ~^~^~^~^~^~^~^~ /_^_\ ~^~^~^~^~^~ /_^_\ ~^~^~^~^~^~^~^~`,
]

const commands = [
  ("map", "see the site, and how many days are left"),
  ("brush 1", "spend a day on floor 1: its panel first, then its border"),
  ("look 1", "read floor 1 again"),
  ("study 1a", "see gap 1a stone by stone (or just type '1a')"),
  ("ask 1a", "hear Dr. Quarrie on the gap's parallels"),
  ("restore 1a WORD", "propose a word, in pencil (or just '1a WORD')"),
  ("erase 1a", "rub out a pencilled word"),
  ("quit", "go home. Nothing is saved"),
]

pub type Session { game: Game, pub readonly is_over: Bool = false }

pub fn Session.new(seed: Int) -> Session { Session { game: Game(seed) } }

pub fn welcome(seed: Int) -> Text {
  var page = Page()
  for line in title { page.row(line) }
  page.say(
    "A winter storm has bared the pavements of Halcyra, a seaside town that no history mentions."
      + " You have three summers, a soft brush and no qualifications."
  )
  page.say(
    "You also have Dr. Hester Quarrie, who owns a ruler and a card index. She knows every phrase on"
      + " every floor that's been cleared, and has never once stopped to think what they say."
  )
  page.say("This is town number {seed}. Start with 'brush 1', or type 'help'.")
  page.text()
}

fn help(edit page: Page) {
  for (example, purpose) in commands { page.item("  {example.pad_end(18)}", purpose) }
}

fn Session.brush(edit self, edit page: Page, floor: Floor) {
  _ = @game.brush(floor) catch reason {
    return page.say(match reason {
      :not_opened => "That trench won't be opened until season {floor.season}."
      :already_clear => "That floor is as clean as it will ever be."
      :no_days_left => "There are no days of digging left this season."
    })
  }

  view.draw_floor(edit page, @game, floor)
  page.say(view.calendar(@game.dig))
}

fn Session.restore(edit self, edit page: Page, id: GapId, typed: Str) {
  gap = @game.gap_at(id)
  letters = gap.letters_meant(typed)
  draft = @game.restore(id, letters) catch Objection(objection) {
    return page.say(talk.refusal(gap, letters, objection))
  }

  talk.review(edit page, @game.dig.evidence, id, draft)
  echoes = @game.also_guessed_at(draft.word(), id)
  if not echoes.is_empty() { page.say(talk.no_help_from(echoes)) }
  page.say("{draft.text()} is pencilled in at {id.label()}.")
}

table explain(reason: NotOpen) -> Str {
  :not_uncovered => "No such gap has been uncovered."
  :mended        => "Fragments have filled that gap, so there's nothing left to guess."
  :in_print      => "Your reading of that gap is in print, and you'll have to live with it."
}

fn Session.obey(edit self, edit page: Page, order: Command) {
  match order {
    :help => help(edit page)
    :map => view.site_plan(edit page, @game.dig)
    :brush(floor) => @brush(edit page, floor)
    :look(floor) => view.draw_floor(edit page, @game, floor)
    :study(id) => view.draw_gap(edit page, @game, id, @game.gap_at(id))
    :ask(id) => talk.advice(edit page, @game.dig.evidence, id, @game.gap_at(id))
    :restore(id, typed) => @restore(edit page, id, typed)
    :erase(id) =>
      page.say(if @game.erase(id) { "Rubbed out." } else { "Nothing is pencilled there." })
    :quit => {
      page.say("You pull the tarpaulins over the dolphins, and go home.")
      @is_over = true
    }
  }
}

pub fn Session.respond(edit self, line: Str) -> Text {
  order = command.parse(line) catch mistake { return mistake.advice }
  var page = Page()
  @obey(edit page, order) catch reason { return explain(reason) }
  page.text()
}
