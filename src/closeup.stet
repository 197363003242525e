// Draws a gap stone by stone, between the letters that survive beside it.
import ./gap { Gap }
import ./letters { height }

const letters_shown_each_side = 5

fn laid(text: Str, row: Int) -> Text {
  var stones = ""
  for letter in text.bytes {
    stones.add(
      if letter == ' ' { "   " } else { letters.rows(letter)[row].replace(".", " ") + " " }
    )
  }

  stones
}

fn hole(gap: Gap, row: Int) -> Text {
  // The last stone of any letter's width is the blank after it.
  var stones = ":".repeat(gap.space - 1)
  for stroke in gap.strokes {
    stone = if stroke.stones[row] == '#' { "#" } else { " " }
    stones = match stroke.side {
      :left => stone + stones[1..]
      :right => stones[..stones.size - 1] + stone
    }
  }

  stones + " "
}

// `before` and `after` are the surviving words on each side, in the order they're read.
pub fn rows(before: [Text], gap: Gap, after: [Text]) -> List<Text> {
  left = before.map(word => word + " ").join("") + gap.head
  right = gap.tail + after.map(word => " " + word).join("")
  List.filled_by(height, row => {
    laid(left.last_bytes(letters_shown_each_side), row)
      + hole(gap, row)
      + laid(right.first_bytes(letters_shown_each_side), row)
  })
}

test "the hole is drawn to scale, with its stroke" {
  gap = Gap { head: "L", space: 8, strokes: [letters.stroke_of('T', :right)] }
  expect rows(["BY"], gap, ["I"]) == [
    "##  # #    #   ::::::#    # ",
    "# # # #    #   ::::::     # ",
    "##   #     #   ::::::     # ",
    "# #  #     #   ::::::     # ",
    "##   #     ### ::::::     # ",
  ]
}

test "a stroke at the left edge is drawn there" {
  gap = Gap { space: 4, strokes: [letters.stroke_of('O', :left)] }
  expect rows([], gap, []) == [" :: ", "#:: ", "#:: ", "#:: ", " :: "]
}
