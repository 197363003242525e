// Reads a line that the player typed.
import ./floors { Floor, GapId, LineId }
import ./gap { Entry }

pub type Command =
  | help
  | map
  | brush(Floor)
  | look(Floor)
  | study(GapId)
  | ask(GapId)
  | restore(GapId, Entry)
  | cite(GapId, LineId)
  | clue(GapId)
  | erase(GapId)
  | publish(GapId)
  | publish_all
  | journal
  | winter
  | quit

pub table Mistake | advice: Str {
  unknown         | "I don't follow that. Type 'help' for what you can do."
  floor           | "Which floor? They're numbered 1 to 9, as in 'brush 1' or 'look 1'."
  gap             | "Which gap? Give its floor and its letter, as in 1a."
  wording         | "Give the gap and one word for it, as in 'restore 1a APOLLO'."
  footnote        | "Give the gap and a line's number, as in 'cite 1a 1.2'."
}

fn parse_floor(word: Str) -> Floor? { Floor.numbered(try word.to_int()) }

fn one_floor(words: [Str]) -> Floor {
  [word] = words else fail Mistake.floor
  parse_floor(word) else fail Mistake.floor
}

fn parse_gap(word: Str) -> GapId? {
  [digit, letter] = word.bytes else return none
  if not letter.is_letter() { return none }
  GapId { floor: try Floor.numbered(try digit.to_digit(10)), letter: Char(letter) }
}

fn one_gap(words: [Str]) -> GapId {
  [word] = words else fail Mistake.gap
  parse_gap(word) else fail Mistake.gap
}

// A bracket that's never closed runs to the end, and one that was never opened encloses nothing.
fn has_letter_outside_brackets(word: Str) -> Bool {
  var depth = 0
  for byte in word.bytes {
    if byte == '[' { depth += 1 }
    if byte == ']' and depth > 0 { depth -= 1 }
    if byte.is_letter() and depth == 0 { return true }
  }

  false
}

// The player may type the brackets too, as a scholar would. Letters outside them stand for those
// that survive, so the entry is then a whole word.
fn parse_entry(word: Str) -> Entry {
  has_brackets = word.has('[') or word.has(']')
  Entry {
    text: word.upper_ascii().replace("[", "").replace("]", ""),
    is_whole_word: has_brackets and has_letter_outside_brackets(word),
  }
}

fn restore_command(words: [Str]) -> Command {
  [label, word] = words else fail Mistake.wording
  :restore(one_gap([label]), parse_entry(word))
}

fn parse_line_id(word: Str) -> LineId? {
  [floor, '.', number] = word.bytes else return none
  if number is not '1'..='9' { return none }
  LineId { floor: try Floor.numbered(try floor.to_digit(10)), number: try number.to_digit(10) }
}

fn cite_command(words: [Str]) -> Command {
  [label, number] = words else fail Mistake.footnote
  id = parse_gap(label) else fail Mistake.footnote
  line = parse_line_id(number) else fail Mistake.footnote
  :cite(id, line)
}

pub fn parse(line: Str) -> Command {
  lowered = line.lower_ascii()
  words = lowered.words().list()
  match words {
    ["help" | "?"] => :help
    ["map"] => :map
    ["brush", ..] => :brush(one_floor(words[1..]))
    ["look", ..] => :look(one_floor(words[1..]))
    ["study", ..] => :study(one_gap(words[1..]))
    ["ask", ..] => :ask(one_gap(words[1..]))
    ["restore", ..] => restore_command(words[1..])
    ["cite", ..] => cite_command(words[1..])
    ["clue", ..] => :clue(one_gap(words[1..]))
    ["erase", ..] => :erase(one_gap(words[1..]))
    ["publish", "all"] => :publish_all
    ["publish", ..] => :publish(one_gap(words[1..]))
    ["journal"] => :journal
    ["winter"] => :winter
    ["quit"] => :quit
    [label] if parse_gap(label) is some(id) => :study(id)
    [label, ..] if parse_gap(label) is not none => restore_command(words)
    else => fail Mistake.unknown
  }
}

test "case and spacing don't matter" { expect parse("  BRUSH \t 3 ") == :brush(:baths) }

test "a floor has to be on the plan" {
  expect parse(each("look", "look 0", "look 10", "look x", "look 1 2")) fails :floor
}

test "a restoration can be typed in several ways" {
  id = GapId { floor: :merchant, letter: 'b' }
  expect parse(each("restore 2b vow", "2B Vow", "2b [VOW]")) == :restore(id, Entry { text: "VOW" })
  expect parse("restore 2b v[ow]") == :restore(id, Entry { text: "VOW", is_whole_word: true })
  expect parse(each("restore", "restore 2b", "2b a vow")) fails :wording
  expect parse(
    each("study", "study 2", "study 0a", "study 22", "study é", "restore b2 vow")
  ) fails :gap
}

test "a footnote is a gap, and then two digits from 1 to 9 around a dot" {
  expect parse("CITE 2B 9.1")
    == :cite(GapId { floor: :merchant, letter: 'b' }, LineId { floor: :quay, number: 1 })
  expect parse(
    each("cite", "cite 1b", "cite 1.2 1b", "cite 0b 1.2", "cite 1b 1.2 1.4")
  ) fails :footnote
  number = each("1.10", "1.0", "0.1", "01.2", "1.02", "+1.2", "1,2", "12", "1.", ".2", "1.b", "é2")
  expect parse("cite 1b {number}") fails :footnote
}
