// What Dr. Quarrie says.
import ./colleague { Case, Parallel }
import ./evidence { Evidence }
import ./floors { GapId, LineId }
import ./gap { Gap, Objection, Restoration }
import ./letters { Stroke, width }
import ./page { Page }
import ./questions { Question }

pub fn stroke_report(stroke: Stroke) -> Text {
  end = if stroke.side == :left { "first" } else { "last" }
  candidates = stroke.possible_letters().map(letter => "{letter}")
  choice = if candidates.size == 1 {
    "can only be {candidates[0]}"
  } else {
    "is one of {candidates.join(" ")}"
  }

  "At the {stroke.side.name} edge you can make out {stroke.description()}, so the {end} lost letter {choice}."
}

fn measurement(gap: Gap, proposed: Str) -> Text {
  "{gap.bracketed(proposed)} needs {width(proposed)} stones, and the gap has {gap.space}."
}

pub fn refusal(gap: Gap, proposed: Str, objection: Objection) -> Text {
  match objection {
    :not_letters => "\"They had the letters A to Z, and managed without anything else.\""
    :too_wide => "\"{measurement(gap, proposed)} Were you planning to move the wall?\" Refused."
    :too_narrow => "\"{measurement(gap, proposed)} Did they fill the rest with fish?\" Refused."
    :against(stroke) => "\"{gap.bracketed(proposed)} is the right length, but do look at the"
      + " floor. {stroke_report(stroke)}\" Refused."
  }
}

// For a word that doesn't keep the surviving letters.
pub fn contradiction(gap: Gap) -> Text {
  "\"The floor reads {gap.bracketed("...")}. Keep those letters, and fill the gap.\" Refused."
}

fn acceptance(restoration: Restoration) -> Text {
  used = width(restoration.letters)
  fit = if used > restoration.gap.space {
    "A squeeze, but I've seen worse"
  } else if used < restoration.gap.space {
    "A little loose, but it will do"
  } else {
    "Exact"
  }

  strokes = if restoration.gap.strokes.is_empty() { "" } else { ", and it suits the stroke" }
  "\"{measurement(restoration.gap, restoration.letters)} {fit}{strokes}.\""
}

fn quote_parallel(parallel: Parallel) -> Text {
  "{parallel.phrase()} (floor {parallel.floor.number()})"
}

fn set_out(edit page: Page, whose: Str, case: Case, question: Question) {
  support = if case.parallels.is_empty() {
    "No parallel on any floor so far."
  } else {
    "Compare {case.parallels.map(parallel => quote_parallel(parallel)).join(", ")}."
  }

  consequence = if question.meaning_of(case.restoration.word()) is some(meaning) {
    "If so: {meaning}"
  } else {
    "She has no history on file for this word."
  }

  lead = "  {whose.pad_end(7)}{case.restoration.text().pad_end(10)} "
  page.space()
  page.item(lead, "{support}\n{consequence}")
}

fn judgment(mine: Case, rivals: [Case], is_known: Bool) -> Text {
  best = rivals.first() else return "I've tried to find a rival that fits, and I can't. How dull."
  rival = best.restoration.text()
  if not is_known {
    remark = if mine.parallels.is_empty() {
      "It's certainly original."
    } else {
      "It has a parallel, I grant you."
    }

    return "{remark} I should sooner print {rival}."
  }

  if best.weight() > mine.weight() {
    "The parallels favor {rival}. You may have your reasons, but I have citations."
  } else if best.weight() < mine.weight() {
    "The parallels are on your side. I'd have said it myself, given a moment."
  } else {
    "On the wording, {rival} is every bit as good. You're guessing, or you've noticed something."
  }
}

// Her answer to a restoration that she has had to accept.
pub fn review(edit page: Page, evidence: Evidence, id: GapId, restoration: Restoration) {
  question = evidence.damage_at(id).question
  mine = colleague.case_for(evidence, id, restoration)
  rivals = colleague.cases(evidence, id).filter(case => case.restoration != restoration)
  page.say("Dr. Quarrie kneels with her ruler. {acceptance(restoration)}")
  set_out(edit page, "Yours", mine, question)
  for rival in rivals { set_out(edit page, "Rival", rival, question) }
  page.say("\"{judgment(mine, rivals, question.meaning_of(restoration.word()) is not none)}\"")
}

// For a word that has been restored in other gaps too.
pub fn no_help_from(guessed_at: [GapId]) -> Text {
  labels = guessed_at.map(id => id.label()).join(" and ")
  "\"And it's no use pointing at {labels}. What's in brackets is a guess, and a guess is not a"
    + " parallel.\""
}

// Her reasons for refusing a line as a footnote.
pub const hole_in_line = "\"That line has a hole in it, and I won't have a guess in a footnote.\""
pub const only_a_parallel = "\"That's only a parallel, and I have it on file.\""

// Her answer to a footnote that she has had to accept. It's the same whether or not that's the
// clue.
pub fn copy_out(edit page: Page, line: LineId, words: [Text]) {
  page.say("Dr. Quarrie copies out line {line.label()}: {words.join(" ")}")
  page.say("\"I fail to see the connection, but it's your footnote.\"")
}

fn prospect(gap: Gap, word: Str) -> Str {
  missing = gap.missing_from(word) else return "the surviving letters rule it out here"
  _ = gap.restore(missing) catch objection {
    return match objection {
      :too_wide => "too wide for this gap"
      :too_narrow => "too narrow for this gap"
      :against(_) => "it has the width, but not the stroke"
      :not_letters => panic("floors are laid in capitals")
    }
  }

  "it would fit here"
}

// Her answer when she's asked about a gap, with no proposal to attack.
pub fn advice(edit page: Page, evidence: Evidence, id: GapId, gap: Gap) {
  question = evidence.damage_at(id).question
  phrases = colleague.stock_phrases(evidence, id)
  found = if phrases.is_empty() { "No stock phrase matches yet." } else { "I have these on file." }
  page.say("Dr. Quarrie opens her card index. \"The line wants {question.sought}. {found}\"")
  page.space()
  for phrase in phrases {
    page.item("  * ", "{quote_parallel(phrase)}: {prospect(gap, phrase.word)}")
  }

  if colleague.conviction(evidence, id) is some(restoration) {
    page.say("\"As things stand, I would print {restoration.text()}.\"")
    set_out(edit page, "Hers", colleague.case_for(evidence, id, restoration), question)
  } else if colleague.cases(evidence, id).first() is some(case) {
    page.say(
      "\"I shan't commit myself. One might try {case.restoration.text()}, if one liked risk.\""
    )
  }
}
