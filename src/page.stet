// Lays out the lines of one reply.
import unicode/wrapping

pub const columns = 76

// The text never runs for more than 76 columns without starting a new line.
pub spec fn fits_screen(text: [u8]) -> Bool {
  every start in 0..text.size - 76 {
    any at in start..=start + 76 { text[at] == '\n' }
  }
}

pub type Page { lines: List<Text> = [] }
  claim every line in @lines { line.size <= columns }

pub fn Page.new() -> Page { Page {} }

// Adds a line as it is, for a drawing or a table. Whatever doesn't fit runs on to the next, as the
// end of a very long word has to.
pub fn Page.row(edit self, line: Str) {
  var rest = line.trim_end()
  while rest.size > columns {
    piece = rest.first_bytes(columns)
    @lines.push(piece)
    rest = rest[piece.size..]
  }

  @lines.push(rest)
}

// Leaves one blank line before whatever comes next.
pub fn Page.space(edit self) {
  if @lines.last() is some(last) and not last.is_empty() { @lines.push("") }
}

// Wraps the text, with `lead` before its first line, and the others indented to match.
pub fn Page.item(edit self, lead: Str, text: Str) {
  indent = " ".repeat(lead.size)
  for at, line in wrapping.at_spaces(text, F64(columns - lead.size), word => F64(word.size)) {
    @row(if at == 0 { lead + line } else { indent + line })
  }
}

pub fn Page.say(edit self, text: Str) {
  @space()
  @item("", text)
}

pub fn Page.text(self) -> Text {
  claim fits_screen(result)

  @lines.join("\n")
}

test "paragraphs are parted by one blank line, and an item hangs from its lead" {
  var page = Page()
  page.say("One.")
  page.space()
  page.say("Two.")
  page.item("  * ", "stone ".repeat(13))
  expect page.text() == "One.\n\nTwo.\n  *{" stone".repeat(12)}\n    stone"
}

test "a row is cut only where it's too wide, and loses nothing" {
  (size, rows) = each((75, 1), (76, 1), (77, 2), (152, 2), (153, 3))
  line = "[" + "M".repeat(size - 2) + "]"
  var page = Page()
  page.row(line)
  expect page.lines.size == rows and page.lines.join("") == line
}
