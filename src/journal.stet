// Readings in print, and what the fragments make of them.
import ./dig { Clue, Dig }
import ./evidence { Evidence, Remains }
import ./floors { GapId, LineId }
import ./gap { Restoration }

pub table Author | title: Str {
  player         | "You"
  colleague      | "Dr. Quarrie"
}

// `restoration` keeps its gap as it was on the day, so its brackets never move.
pub data Article { author: Author, id: GapId, restoration: Restoration, footnote: LineId? = none }

pub type Verdict = standing | confirmed | embarrassed

pub fn verdict(word: Str, remains: Remains) -> Verdict {
  claim (result == :confirmed) == (remains is :mended(found) and found == word)
  claim if remains is :mended(found) { (result == :embarrassed) == (found != word) }

  // Until the word is whole, a reading stands for as long as it agrees with both of its ends.
  claim if remains is :broken(gap) { (result == :standing) == gap.agrees_with(word) }

  match remains {
    :mended(found) => if found == word { :confirmed } else { :embarrassed }
    :broken(gap) => if gap.missing_from(word) is none { :embarrassed } else { :standing }
  }
}

pub fn Article.verdict(self, evidence: Evidence) -> Verdict {
  verdict(@restoration.word(), evidence.damage_at(@id).remains)
}

// An author stakes a point on each letter in brackets, so it pays to print before the fragments
// come, if one is right.
pub fn Article.stake(self) -> Int { @restoration.letters.size }

// The points that the article has won or lost, going by the letters that have been found.
pub spec fn Article.earned(self, evidence: Evidence) -> Int {
  damage = evidence.damage.get(@id) else return 0
  word = @restoration.gap.head + @restoration.letters + @restoration.gap.tail
  bracketed = @restoration.letters.size
  match damage.remains {
    :mended(found) => if found == word { bracketed } else { -bracketed }
    :broken(gap) => if gap.agrees_with(word) { 0 } else { -bracketed }
  }
}

pub fn Article.credit(self, evidence: Evidence) -> Int {
  claim result == @earned(evidence)

  match @verdict(evidence) {
    :standing => 0
    :confirmed => @stake()
    :embarrassed => -@stake()
  }
}

pub type FootnoteFate = waits | upheld | beside_the_point | falls

pub fn Article.footnote_fate(self, dig: Dig) -> FootnoteFate? {
  claim (result is none) == (@footnote is none)
  claim (result == :upheld)
    == (@footnote is some(cited)
      and dig.clue_if_mended(@id) == Clue.at(cited)
      and dig.evidence.spells(:damaged(@id), @restoration.word()))

  line = try @footnote
  match @verdict(dig.evidence) {
    :standing => :waits
    :confirmed => if dig.clue_if_mended(@id) == Clue.at(line) { :upheld } else { :beside_the_point }
    :embarrassed => :falls
  }
}

// A footnote stakes as many points again as its word.
pub fn Article.total_stake(self) -> Int {
  if @footnote is none { @stake() } else { 2 * @stake() }
}

// The points that the footnote has won or lost.
pub spec fn Article.footnote_earned(self, dig: Dig) -> Int {
  cited = @footnote else return 0
  if @earned(dig.evidence) == 0 { return 0 }
  is_won = @earned(dig.evidence) > 0 and dig.clue_if_mended(@id) == Clue.at(cited)
  if is_won { @restoration.letters.size } else { -@restoration.letters.size }
}

pub fn Article.footnote_credit(self, dig: Dig) -> Int {
  claim result == @footnote_earned(dig)

  fate = @footnote_fate(dig) else return 0
  match fate {
    :waits => 0
    :upheld => @stake()
    :beside_the_point | :falls => -@stake()
  }
}

// Until the gap is mended, neither a footnote's fate nor the score tells one line from another.
pub proof fn any_line_fares_alike(one: Article, other: Article, dig: Dig) {
  require one.id == other.id and one.restoration == other.restoration
  require one.footnote is not none and other.footnote is not none
  require dig.evidence.open_gap(one.id) is not none

  claim one.footnote_fate(dig) == other.footnote_fate(dig)
  claim one.footnote_credit(dig) == other.footnote_credit(dig)
  claim one.total_stake() == other.total_stake()
}

pub type Journal { pub readonly articles: List<Article> = [] }
  // An author has at most one article on each gap.
  claim every j in 0..@articles.size, i in 0..j {
    @articles[i].author != @articles[j].author or @articles[i].id != @articles[j].id
  }

pub fn Journal.new() -> Journal { Journal {} }

pub fn Journal.article(self, author: Author, id: GapId) -> Article? {
  @articles.first_where(article => article.author == author and article.id == id)
}

// An author gets one article on each gap, and can't take it back.
pub fn Journal.print(edit self, article: Article) {
  proved require @article(article.author, article.id) is none
  claim @articles == old @articles + [article]

  @articles.push(article)
}

pub fn Journal.reputation(self, author: Author, dig: Dig) -> Int {
  claim result == @articles.sum(article => {
    points = article.earned(dig.evidence) + article.footnote_earned(dig)
    if article.author == author { points } else { 0 }
  })

  @articles
    .filter(article => article.author == author)
    .sum(article => article.credit(dig.evidence) + article.footnote_credit(dig))
}

// The points that ride on readings which the fragments haven't yet decided, and on their footnotes.
pub fn Journal.at_stake(self, author: Author, evidence: Evidence) -> Int {
  claim result == @articles.sum(article => {
    is_undecided = article.author == author and article.earned(evidence) == 0
    bets = if article.footnote is none { 1 } else { 2 }
    if is_undecided { bets * article.restoration.letters.size } else { 0 }
  })

  @articles
    .filter(article => article.author == author and article.verdict(evidence) == :standing)
    .sum(article => article.total_stake())
}
