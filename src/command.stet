// Reads a line that the player typed.
import ./floors { Floor }

pub type Command = help | map | brush(Floor) | look(Floor) | quit

pub table Mistake | advice: Str {
  unknown         | "I don't follow that. Type 'help' for what you can do."
  floor           | "Which floor? They're numbered 1 to 9, as in 'brush 1' or 'look 1'."
}

fn parse_floor(word: Str) -> Floor? { Floor.numbered(try word.to_int()) }

fn one_floor(words: [Str]) -> Floor {
  [word] = words else fail Mistake.floor
  parse_floor(word) else fail Mistake.floor
}

pub fn parse(line: Str) -> Command {
  lowered = line.lower_ascii()
  words = lowered.words().list()
  match words {
    ["help" | "?"] => :help
    ["map"] => :map
    ["brush", ..] => :brush(one_floor(words[1..]))
    ["look", ..] => :look(one_floor(words[1..]))
    ["quit"] => :quit
    else => fail Mistake.unknown
  }
}

test "case and spacing don't matter" { expect parse("  BRUSH \t 3 ") == :brush(:baths) }

test "a floor has to be on the plan" {
  expect parse(each("look", "look 0", "look 10", "look x", "look 1 2")) fails :floor
}
