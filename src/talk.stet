// What Dr. Quarrie says.
import ./gap { Gap, Objection, Restoration }
import ./letters { Stroke, width }

pub fn stroke_report(stroke: Stroke) -> Text {
  end = if stroke.side == :left { "first" } else { "last" }
  candidates = stroke.possible_letters().map(letter => "{letter}")
  choice = if candidates.size == 1 {
    "can only be {candidates[0]}"
  } else {
    "is one of {candidates.join(" ")}"
  }

  "At the {stroke.side.name} edge you can make out {stroke.description()}, so the {end} lost letter {choice}."
}

fn measurement(gap: Gap, proposed: Str) -> Text {
  "{gap.bracketed(proposed)} needs {width(proposed)} stones, and the gap has {gap.space}."
}

pub fn refusal(gap: Gap, proposed: Str, objection: Objection) -> Text {
  match objection {
    :not_letters => "\"They had the letters A to Z, and managed without anything else.\""
    :too_wide => "\"{measurement(gap, proposed)} Were you planning to move the wall?\" Refused."
    :too_narrow => "\"{measurement(gap, proposed)} Did they fill the rest with fish?\" Refused."
    :against(stroke) => "\"{gap.bracketed(proposed)} is the right length, but do look at the"
      + " floor. {stroke_report(stroke)}\" Refused."
  }
}

pub fn acceptance(draft: Restoration) -> Text {
  used = width(draft.letters)
  fit = if used > draft.gap.space {
    "A squeeze, but I've seen worse"
  } else if used < draft.gap.space {
    "A little loose, but it will do"
  } else {
    "Exact"
  }

  strokes = if draft.gap.strokes.is_empty() { "" } else { ", and it suits the stroke" }
  "\"{measurement(draft.gap, draft.letters)} {fit}{strokes}.\""
}
