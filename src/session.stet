// One sitting of the game: a line comes in, and a reply goes out.
import ./command { Command }
import ./dig { Dig }
import ./floors { Floor }
import ./page { Page }
import ./view

const title = [
  `              ,                             ,`,
  `         __.-'(__                         __)'-.__`,
  `     _.-'  o     '-.     WORDS UNDER   .-'     o  '-._`,
  `    '--.__   _,--._ \   THE DOLPHINS  / _.--,_   __.--'`,
  `          '\(      ) )               ( (      )/'`,
  `  ~^~^~^~^~^~^~^~ /_^_\ ~^~^~^~^~^~ /_^_\ ~^~^~^~^~^~^~^~`,
]

const commands = [
  ("map", "see the site, and how many days are left"),
  ("brush 1", "spend a day clearing floor 1's panel, and another on its border"),
  ("look 1", "read floor 1 again"),
  ("quit", "go home. Nothing is saved"),
]

pub type Session { dig: Dig, pub readonly is_over: Bool = false }

pub fn Session.new(seed: Int) -> Session { Session { dig: Dig(seed) } }

pub fn welcome(seed: Int) -> Text {
  var page = Page()
  for line in title { page.row(line) }
  page.say(
    "A winter storm has bared the pavements of Halcyra, a seaside town that no history mentions."
      + " You have three summers, a soft brush and no qualifications."
  )
  page.say("This is town number {seed}. Start with 'brush 1', or type 'help'.")
  page.text()
}

fn help(edit page: Page) {
  for (example, purpose) in commands { page.item("  {example.pad_end(18)}", purpose) }
}

fn Session.brush(edit self, edit page: Page, floor: Floor) {
  _ = @dig.brush(floor) catch reason {
    return page.say(match reason {
      :not_opened => "That trench won't be opened until season {floor.season}."
      :already_clear => "That floor is as clean as it will ever be."
      :no_days_left => "There are no days of digging left this season."
    })
  }

  view.draw_floor(edit page, @dig.evidence, floor)
  page.say(view.calendar(@dig))
}

fn Session.obey(edit self, edit page: Page, order: Command) {
  match order {
    :help => help(edit page)
    :map => view.site_plan(edit page, @dig)
    :brush(floor) => @brush(edit page, floor)
    :look(floor) => view.draw_floor(edit page, @dig.evidence, floor)
    :quit => {
      page.say("You pull the tarpaulins over the dolphins, and go home.")
      @is_over = true
    }
  }
}

pub fn Session.respond(edit self, line: Str) -> Text {
  order = command.parse(line) catch mistake { return mistake.advice }
  var page = Page()
  @obey(edit page, order)
  page.text()
}
