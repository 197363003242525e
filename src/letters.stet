// The mosaicists' alphabet: how each capital is laid, and how much room it takes.

// Mosaics have no lower case, digits or punctuation.
pub fn is_lettering(text: Str) -> Bool {
  claim result == every letter in text.bytes { 'A' <= letter <= 'Z' }

  text.bytes.all(letter => letter is 'A'..='Z')
}

// Widths are in stones, and include the one blank stone that follows each letter.
pub table letter_width(letter: u8) -> Int {
  'I'        => 2
  'N'        => 5
  'M' or 'W' => 6
  else       => 4
}

pub fn width(text: Str) -> Int { text.bytes.sum(letter => letter_width(letter)) }

pub proof fn widths_add_up(whole: Str, first: Str, second: Str) {
  require whole.bytes == first.bytes + second.bytes
  claim width(whole) == width(first) + width(second)
}

pub const height = 5

// A letter's rows from the top down, with # for a dark stone.
table pattern(letter: u8) -> Str {
  'A'  => ".#. #.# ### #.# #.#"
  'B'  => "##. #.# ##. #.# ##."
  'C'  => ".## #.. #.. #.. .##"
  'D'  => "##. #.# #.# #.# ##."
  'E'  => "### #.. ##. #.. ###"
  'F'  => "### #.. ##. #.. #.."
  'G'  => ".## #.. #.# #.# .##"
  'H'  => "#.# #.# ### #.# #.#"
  'I'  => "# # # # #"
  'J'  => "..# ..# ..# #.# .#."
  'K'  => "#.# #.# ##. #.# #.#"
  'L'  => "#.. #.. #.. #.. ###"
  'M'  => "#...# ##.## #.#.# #...# #...#"
  'N'  => "#..# ##.# #.## #..# #..#"
  'O'  => ".#. #.# #.# #.# .#."
  'P'  => "##. #.# ##. #.. #.."
  'Q'  => ".#. #.# #.# ##. .##"
  'R'  => "##. #.# ##. #.# #.#"
  'S'  => ".## #.. .#. ..# ##."
  'T'  => "### .#. .#. .#. .#."
  'U'  => "#.# #.# #.# #.# ###"
  'V'  => "#.# #.# #.# #.# .#."
  'W'  => "#...# #...# #.#.# ##.## #...#"
  'X'  => "#.# #.# .#. #.# #.#"
  'Y'  => "#.# #.# .#. .#. .#."
  'Z'  => "### ..# .#. #.. ###"
  else => panic("only capitals are laid in stone")
}

pub fn rows(letter: u8) -> List<Text> { pattern(letter).words().map(row => copy row) }

pub type Side = left | right

// All that's left of a damaged letter: its outermost column of stones, from the top down.
pub data Stroke { side: Side, stones: Text }

pub fn stroke_of(letter: u8, side: Side) -> Stroke {
  var stones = ""
  for row in rows(letter) {
    stones.add(match side {
      :left => row[..1]
      :right => row[row.size - 1..]
    })
  }

  Stroke { side, stones }
}

pub fn Stroke.allows(self, letter: u8) -> Bool { stroke_of(letter, @side) == self }

const alphabet = "ABCDEFGHIJKLMNOPQRSTUVWXYZ"

pub fn Stroke.possible_letters(self) -> List<Char> {
  alphabet.bytes.filter(letter => @allows(letter)).map(letter => Char(letter))
}

pub fn Stroke.description(self) -> Str {
  match @stones {
    "#####" => "a full upright"
    ".###." => "the side of a curve"
    "#...." => "the tip of a top bar"
    "#...#" => "the tips of two arms"
    else => "a few stones of a letter"
  }
}
