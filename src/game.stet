// The whole state of play. Guesses are kept beside the dig, and never in it.
import ./colleague
import ./dig { Clue, Dig, Find }
import ./evidence { Evidence }
import ./floors { Floor, GapId, LineId }
import ./gap { Gap, Restoration }
import ./journal { Article, Journal }

// A word in pencil, and the line that the player takes for its clue.
pub data Draft { restoration: Restoration, footnote: LineId? = none }

pub fn Draft.word(self) -> Text { @restoration.word() }

pub type Game {
  pub readonly dig: Dig,
  pub readonly drafts: Map<GapId, Draft> = Map(),
  pub readonly journal: Journal = Journal(),
}
  // Each pencilled restoration has passed the test of its own gap, as that gap is now.
  claim every id, draft in @drafts { @dig.evidence.open_gap(id) == draft.restoration.gap }
  // Nothing is in pencil where the player is already in print.
  claim every id, _ in @drafts { @journal.article(:player, id) is none }
  // No move alters a surviving letter.
  claim every method { @dig.evidence.keeps_letters_of(old @dig.evidence) }
  // What's in print stays as it was printed.
  claim every method {
    @journal.articles.size >= (old @journal.articles).size
      and @journal.articles[..(old @journal.articles).size] == old @journal.articles
  }

pub fn Game.new(seed: Int) -> Game { Game { dig: Dig(seed) } }

pub fn Game.brush(edit self, floor: Floor) { @dig.brush(floor) }

// Why a command can't act on a gap. One that's in print is still open, and can be studied.
pub type Unavailable = not_uncovered | mended | in_print

pub fn Game.gap_at(self, id: GapId) -> Gap {
  claim succeeds == (@dig.evidence.open_gap(id) is not none)
  claim if succeeds { @dig.evidence.open_gap(id) == result }

  if not @dig.evidence.damage.has(id) { fail Unavailable.not_uncovered }
  @dig.evidence.open_gap(id) else fail Unavailable.mended
}

// Returns the gap if the player may still restore it, cite a line for it and publish it.
pub fn Game.unpublished_gap(self, id: GapId) -> Gap {
  gap = @gap_at(id)
  if @journal.article(:player, id) is not none { fail Unavailable.in_print }
  gap
}

// If the player can't publish on this gap, this fails with the reason.
fn Game.check_can_publish(self, id: GapId) { _ = @unpublished_gap(id) }

pub fn Game.can_publish(self, id: GapId) -> Bool {
  claim result == (@dig.evidence.open_gap(id) is not none and @journal.article(:player, id) is none)

  @check_can_publish(id) catch _ { return false }
  true
}

// In the order of the site plan.
pub fn Game.pencilled_gaps(self) -> List<GapId> {
  @drafts.keys().sorted_by(id => (id.floor.number(), Int(id.letter)))
}

spec fn Game.keeps_other_drafts_of(self, earlier: Game, id: GapId) -> Bool {
  every other: GapId {
    other == id or @drafts.get(other) == earlier.drafts.get(other)
  }
}

// Pencils the letters in, in place of any earlier draft. A footnote stays only with the same word.
pub fn Game.restore(edit self, id: GapId, letters: Str) -> Restoration {
  claim identical(@dig, old @dig)
  claim @keeps_other_drafts_of(old self, id) and @journal == old @journal
  claim if fails { identical(self, old self) }
  claim if succeeds {
    result.letters == letters and @drafts.get(id)?.restoration == result
  }

  claim if succeeds {
    @drafts.get(id)?.footnote
      == if (old @drafts).get(id) is some(was) and was.word() == result.word() {
        was.footnote
      } else {
        none
      }
  }

  claim succeeds
    == (@dig.evidence.open_gap(id) is some(gap)
      and gap.admits(letters)
      and @journal.article(:player, id) is none)

  restoration = @unpublished_gap(id).restore(letters)
  if @drafts.get(id)?.word() != restoration.word() { @drafts[id] = Draft { restoration } }
  restoration
}

pub type CannotCite = no_draft | no_line | has_hole | only_parallel

// Gives the word in pencil a footnote, in place of any earlier one. Returns the line's words.
pub fn Game.cite(edit self, id: GapId, line: LineId) -> List<Text> {
  claim identical(@dig, old @dig)
  claim @keeps_other_drafts_of(old self, id) and @journal == old @journal
  claim if fails { identical(self, old self) }
  claim if succeeds { @drafts.get(id)?.footnote == line }
  claim @drafts.get(id)?.restoration == (old @drafts).get(id)?.restoration

  // Whether a line is taken depends on what can be read there, and not on whether it's the clue.
  claim succeeds
    == ((old @drafts).get(id) is some(draft)
      and @dig.evidence.line_at(line) is some(laid)
      and every word in laid {
        @dig.evidence.surviving(word) is some(text) and text != draft.word()
      })

  @check_can_publish(id)
  edit draft = @drafts.get(id) else fail CannotCite.no_draft
  laid = @dig.evidence.line_at(line) else fail CannotCite.no_line
  words = @dig.evidence.wording(laid) else fail CannotCite.has_hole
  if words.has(draft.word()) { fail CannotCite.only_parallel }
  draft.footnote = line
  words
}

// The clue as the player may know it. Returns none while it's too soon for them to be told.
pub fn Game.clue_if_due(self, id: GapId) -> Clue? {
  claim succeeds == @dig.evidence.damage.has(id)

  // An open gap's clue is told only for a word in print that its letters contradict, with no
  // footnote.
  claim if succeeds {
    (result is none)
      == (@dig.evidence.open_gap(id) is some(gap)
        and not (@journal.article(:player, id) is some(mine)
          and not gap.agrees_with(mine.restoration.word())
          and mine.footnote is none))
  }

  claim if succeeds and result is some(clue) { clue == @dig.secret_clue(id) }

  // Once the gap is mended, it's the line that the winter names and that footnotes are judged by.
  claim if succeeds and @dig.evidence.open_gap(id) is none { result == @dig.clue_if_mended(id) }

  if not @dig.evidence.damage.has(id) { fail Unavailable.not_uncovered }

  // Any other answer would tell whether a footnote is the clue, which waits for the gap's mending.
  is_due_early = @journal.article(:player, id) is some(mine)
    and mine.verdict(@dig.evidence) == :embarrassed
    and mine.footnote is none
  if is_due_early { @dig.secret_clue(id) } else { @dig.clue_if_mended(id) }
}

// The other open gaps in which somebody has restored this word.
pub fn Game.also_guessed_at(self, word: Str, id: GapId) -> List<GapId> {
  @dig.evidence.gap_ids().filter(other => {
    is_printed =
      @journal.articles.any(article => article.id == other and article.restoration.word() == word)
    is_open = @dig.evidence.open_gap(other) is not none
    other != id and is_open and (is_printed or @drafts.get(other)?.word() == word)
  })
}

// Returns false if there was no draft.
pub fn Game.erase(edit self, id: GapId) -> Bool {
  claim identical(@dig, old @dig) and not @drafts.has(id)
  claim @keeps_other_drafts_of(old self, id) and @journal == old @journal

  @drafts.swap_remove(id) is not none
}

// Puts a draft into print. Returns none if the gap could take one, but has none.
pub fn Game.publish(edit self, id: GapId) -> Article? {
  claim identical(@dig, old @dig)
  claim @keeps_other_drafts_of(old self, id)
  claim succeeds == (old self).can_publish(id)
  claim if fails { identical(self, old self) and not @drafts.has(id) }
  claim if succeeds { result?.restoration == (old @drafts).get(id)?.restoration }
  claim if succeeds { result?.footnote == (old @drafts).get(id)?.footnote }
  claim if succeeds and result is some(article) { article.author == :player and article.id == id }
  claim @journal.articles
    == old @journal.articles + if succeeds and result is some(article) { [article] } else { [] }

  @check_can_publish(id)
  draft = try @drafts.swap_remove(id)
  article = Article {
    author: :player,
    id,
    restoration: draft.restoration,
    footnote: draft.footnote,
  }

  @journal.print(article)
  article
}

// She prints whatever she's convinced of and hasn't printed yet.
fn colleague_articles(evidence: Evidence, printed: Journal) -> List<Article> {
  claim every article in result { printed.article(article.author, article.id) is none }
  claim every j in 0..result.size, i in 0..j { result[i].id != result[j].id }

  evidence.gap_ids().filter_map(id => {
    if printed.article(:colleague, id) is not none { return none }
    Article { author: :colleague, id, restoration: try colleague.conviction(evidence, id) }
  })
}

// Keeps the drafts that agree with the new letters, with their brackets drawn in to match.
fn refitted(drafts: Map<GapId, Draft>, evidence: Evidence) -> Map<GapId, Draft> {
  claim every id, draft in result { evidence.open_gap(id) == draft.restoration.gap }
  claim every id, draft in result { drafts.get(id)?.word() == draft.word() }
  claim every id, draft in result { drafts.get(id)?.footnote == draft.footnote }
  claim every id, draft in drafts {
    if evidence.open_gap(id) is some(gap) and gap.admits_word(draft.word()) { result.has(id) }
  }

  var kept = Map<GapId, Draft>()
  for id, draft in drafts {
    gap = evidence.open_gap(id) else continue
    restoration = gap.fit(draft.word()) else continue
    kept[id] = Draft { ..draft, restoration }
  }

  kept
}

// `hers` are the articles that she sent off before the sieving.
pub data Winter { hers: List<Article>, finds: List<Find> }

pub fn Game.winter(edit self) -> Winter {
  // She prints just what the evidence had convinced her of before the sieving.
  claim @journal.articles == old @journal.articles + result.hers
  claim every article in result.hers {
    article.author == :colleague
      and article.footnote is none
      and colleague.conviction(old @dig.evidence, article.id) == article.restoration
  }

  claim every id, _ in old @dig.evidence.damage {
    if colleague.conviction(old @dig.evidence, id) is not none {
      @journal.article(:colleague, id) is not none
    }
  }

  // A pencilled word that still fits stays in pencil, and no other word appears there.
  claim every id, draft in old @drafts {
    if @dig.evidence.open_gap(id) is some(gap) and gap.admits_word(draft.word()) { @drafts.has(id) }
  }

  claim every id, draft in @drafts { (old @drafts).get(id)?.word() == draft.word() }
  claim every id, draft in @drafts { (old @drafts).get(id)?.footnote == draft.footnote }

  hers = colleague_articles(@dig.evidence, @journal)

  for article in hers { @journal.print(article) }

  finds = @dig.winter()
  @drafts = refitted(@drafts, @dig.evidence)
  Winter { hers, finds }
}
