// One sitting of the game: a line comes in, and a reply goes out.
part impartial

import ./command { Command }
import ./dig { days_per_season }
import ./ending
import ./floors { Floor, GapId, LineId }
import ./game { CannotCite, Game, Unavailable }
import ./gap { Entry, Objection, Restoration }
import ./help
import ./letters { is_lettering }
import ./page { Page, fits_screen }
import ./report
import ./talk
import ./view

pub type Session {
  game: Game,
  is_warned: Bool = false,  // by the last reply, of what winter would cost
  pub readonly is_over: Bool = false,
}

pub fn Session.new(seed: Int) -> Session { Session { game: Game(seed) } }

fn Session.brush(edit self, edit page: Page, floor: Floor) {
  @game.brush(floor) catch reason {
    return page.say(match reason {
      :not_opened => "That trench won't be opened until season {floor.season}."
      :already_clear => "That floor is as clean as it will ever be."
      :no_days_left =>
        "There are no days of digging left this season. Type 'winter' when you're ready."
    })
  }

  view.draw_floor(edit page, @game, floor)
  page.say(view.calendar(@game.dig))
}

// Has her test the entry and argue over it. Returns what's pencilled in, or none if she refuses.
fn Session.propose(edit self, edit page: Page, id: GapId, entry: Entry) -> Restoration? {
  gap = @game.unpublished_gap(id)
  letters = gap.letters_meant(entry) else {
    page.say(talk.contradiction(gap))
    return none
  }

  restoration = @game.restore(id, letters) catch Objection(objection) {
    page.say(talk.refusal(gap, letters, objection))
    return none
  }

  talk.review(edit page, @game.dig.evidence, id, restoration)
  restoration
}

fn Session.restore(edit self, edit page: Page, id: GapId, entry: Entry) {
  // A whole word is pencilled in as it was typed, or else the pencil stays as it was.
  claim if entry.is_whole_word {
    @game.drafts.get(id)?.word() == entry.text or identical(@game.drafts, old @game.drafts)
  }

  // A word of capitals that fits is never turned away, unless the player is already in print there.
  claim if @game.dig.evidence.open_gap(id) is some(gap)
      and is_lettering(entry.text)
      and gap.admits_word(entry.text) {
    @game.journal.article(:player, id) is not none
      or (succeeds and @game.drafts.get(id)?.word() == entry.text)
  }

  had_footnote = @game.drafts.get(id)?.footnote is not none
  restoration = @propose(edit page, id, entry) else return
  echoes = @game.also_guessed_at(restoration.word(), id)
  if not echoes.is_empty() { page.say(talk.no_help_from(echoes)) }
  page.say("{restoration.text()} is pencilled in. 'publish {id.label()}' would put it in print.")
  if had_footnote and @game.drafts[id].footnote is none {
    page.say("The old footnote is rubbed out.")
  }
}

const no_draft_there = "Nothing is pencilled there."

fn Session.cite(edit self, edit page: Page, id: GapId, line: LineId) {
  words = @game.cite(id, line) catch CannotCite(reason) {
    return page.say(match reason {
      :no_draft => no_draft_there
      :no_line => "No such line has been uncovered."
      :has_hole => talk.hole_in_line
      :only_parallel => talk.only_a_parallel
    })
  }

  talk.copy_out(edit page, line, words)
  page.say("{@game.drafts[id].restoration.text()} has a footnote, which doubles its stake.")
}

const nothing_to_publish = "There's nothing in pencil to publish. Restore a gap first."

fn Session.publish(edit self, edit page: Page, id: GapId) {
  article = @game.publish(id)
    else return page.say(if @game.drafts.is_empty() { nothing_to_publish } else { no_draft_there })

  place = id.label() + report.citing(article.footnote)
  stake = article.total_stake().with_noun("point", "points")
  receipt = "{article.restoration.text()} goes to the printer for {place}, with {stake} at stake."
  page.item("", receipt)
}

fn Session.publish_all(edit self, edit page: Page) {
  if @game.drafts.is_empty() { return page.say(nothing_to_publish) }
  for id in @game.pencilled_gaps() { @publish(edit page, id) }
}

// Returns none if the season can end without the player being asked twice.
fn winter_warning(game: Game) -> Text? {
  if not game.drafts.is_empty() {
    labels = game.pencilled_gaps().map(id => id.label()).join(" ")
    return "Still in pencil: {labels}. Type 'publish all', or 'winter' again to go on."
  }

  if game.dig.days_left < days_per_season { return none }
  "You haven't dug this season, and its {days_per_season} days would be lost. Type 'winter' again"
    + " to go on."
}

fn Session.winter(edit self, edit page: Page, was_warned: Bool) {
  if not was_warned and winter_warning(@game) is some(warning) {
    @is_warned = true
    return page.say(warning)
  }

  before = @game
  news = @game.winter()
  report.winter(edit page, before, @game, news)
  if @game.dig.is_finished {
    ending.history(edit page, @game)
    @is_over = true
  } else {
    report.reputations(edit page, @game)
    view.site_plan(edit page, @game)
  }
}

table explain(reason: Unavailable) -> Str {
  :not_uncovered => "No such gap has been uncovered."
  :mended        => "Fragments have filled that gap, so there's nothing left to guess."
  :in_print      => "Your reading of that gap is in print, and you'll have to live with it."
}

fn Session.obey(edit self, edit page: Page, order: Command, was_warned: Bool) {
  // Asking for a clue leaves the days, the pencil, the journal and her evidence as they were.
  claim if order is :clue(_) { identical(self, old self) }

  match order {
    :help => help.instructions(edit page)
    :map => view.site_plan(edit page, @game)
    :brush(floor) => @brush(edit page, floor)
    :look(floor) => view.draw_floor(edit page, @game, floor)
    :study(id) => view.draw_gap(edit page, @game, id, @game.gap_at(id))
    :ask(id) => talk.advice(edit page, @game.dig.evidence, id, @game.gap_at(id))
    :restore(id, entry) => @restore(edit page, id, entry)
    :cite(id, line) => @cite(edit page, id, line)
    :clue(id) => page.say(report.clue_reply(@game, id))
    :erase(id) => page.say(if @game.erase(id) { "Rubbed out." } else { no_draft_there })
    :publish(id) => @publish(edit page, id)
    :publish_all => @publish_all(edit page)
    :journal => report.contents(edit page, @game)
    :winter => @winter(edit page, was_warned)
    :quit => {
      page.say("You pull the tarpaulins over the dolphins, and go home.")
      @is_over = true
    }
  }
}

spec fn Session.is_in_season_of(self, earlier: Session) -> Bool {
  @game.dig.season == earlier.game.dig.season
    and @game.dig.is_finished == earlier.game.dig.is_finished
}

pub fn Session.respond(edit self, line: Str) -> Text {
  claim fits_screen(result)

  // No season ends with all its days unspent, or with a word in pencil, unless there was a warning.
  claim if (old @game.dig.days_left == days_per_season or not (old @game.drafts).is_empty())
      and not old @is_warned {
    @is_in_season_of(old self)
  }

  // Only `winter` warns. A warning lasts for one reply, and changes nothing in the game.
  claim if @is_warned {
    command.parse(line) == :winter
      and not old @is_warned
      and identical(@game, old @game)
      and @is_over == old @is_over
  }

  was_warned = replace(edit @is_warned, false)
  order = command.parse(line) catch mistake { return mistake.advice }
  var page = Page()
  @obey(edit page, order, was_warned) catch reason { return explain(reason) }
  page.text()
}
