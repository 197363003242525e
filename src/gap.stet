// A hole in a word, and the test that a restoration has to pass to fill it.
import ./letters { Side, Stroke, is_lettering, width, widths_add_up }

// `head` and `tail` are the word's surviving letters on each side of the hole. `space` is the
// hole's width in stones, counting the letters that the strokes at its edges belong to.
pub data Gap { head: Text = "", space: Int, tail: Text = "", strokes: List<Stroke> = [] }

// How many stones a mosaicist could gain or lose by crowding or spreading a word.
pub const leeway = 1

pub type Objection = not_letters | too_wide | too_narrow | against(Stroke)

// Proposed letters that have passed the test. There's no other way to make one.
pub type Restoration { pub readonly gap: Gap, pub readonly letters: Text }
  claim @gap.space - 1 <= width(@letters) <= @gap.space + 1
  // Nothing in it can close the brackets early.
  claim @letters.size > 0 and is_lettering(@letters)

fn is_explained(stroke: Stroke, letters: Str) -> Bool {
  require letters.size > 0

  match stroke.side {
    :left => stroke.allows(letters[0])
    :right => stroke.allows(letters[letters.size - 1])
  }
}

fn Gap.is_too_wide(self, letters: Str) -> Bool { width(letters) - leeway > @space }

pub spec fn Gap.admits(self, letters: Str) -> Bool {
  letters.size > 0
    and is_lettering(letters)
    and @space - 1 <= width(letters) <= @space + 1
    and every stroke in @strokes { is_explained(stroke, letters) }
}

pub fn Gap.restore(self, letters: Str) -> Restoration {
  claim if succeeds { result.gap == self and result.letters == letters }
  claim succeeds == @admits(letters)

  if letters.is_empty() or not is_lettering(letters) { fail Objection.not_letters }
  if @is_too_wide(letters) { fail Objection.too_wide }
  if width(letters) + leeway < @space { fail Objection.too_narrow }
  if @strokes.first_where(stroke => not is_explained(stroke, letters)) is some(stroke) {
    fail Objection.against(stroke)
  }

  Restoration { gap: self, letters }
}

// The word has the surviving letters in their places, and at least one letter more.
pub spec fn Gap.agrees_with(self, word: Str) -> Bool {
  word.starts_with(@head) and word.ends_with(@tail) and word.size > @head.size + @tail.size
}

pub spec fn Gap.admits_word(self, word: Str) -> Bool {
  @agrees_with(word) and @admits(word[@head.size..word.size - @tail.size])
}

// Returns the letters that the hole would need for the word to stand here, or none if the word
// disagrees with the surviving letters or leaves nothing for the hole.
pub fn Gap.missing_from(self, word: Str) -> Str? {
  claim if result is some(missing) { missing.size > 0 and word == @head + missing + @tail }

  rest = try word.strip_prefix(@head)
  missing = try rest.strip_suffix(@tail)
  if missing.is_empty() { none } else { missing }
}

// Tests a whole word, surviving letters and all.
pub fn Gap.fit(self, word: Str) -> Restoration? {
  claim if result is some(fitted) { fitted.gap == self and fitted.word() == word }
  claim (result is not none) == @admits_word(word)

  missing = try @missing_from(word)
  @restore(missing) catch _ { none }
}

// What the player typed for a gap, with its brackets taken out. Unless they marked it as a whole
// word, it may be either that or only the missing letters.
pub data Entry { text: Text, is_whole_word: Bool = false }

// Returns the letters that the entry proposes for the hole, or none if it's a word that contradicts
// the surviving letters. What isn't lettering is passed on, for `restore` to refuse.
pub fn Gap.letters_meant(self, entry: Entry) -> Text? {
  // A word that agrees with the surviving letters is never said to contradict them.
  claim if @missing_from(entry.text) is not none { result is not none }
  claim if entry.is_whole_word and is_lettering(entry.text) and result is some(letters) {
    @head + letters + @tail == entry.text
  }

  typed = entry.text
  if not is_lettering(typed) { return typed }
  missing = @missing_from(typed) else {
    return if entry.is_whole_word or @is_too_wide(typed) { none } else { typed }
  }

  if entry.is_whole_word { return missing }
  is_only_the_missing = @fit(typed) is none and @fit(@head + typed + @tail) is not none
  if is_only_the_missing { typed } else { missing }
}

// The one way in which proposed letters are written out, whether or not they were accepted.
pub fn Gap.bracketed(self, letters: Str) -> Text { "{@head}[{letters}]{@tail}" }

pub fn Restoration.text(self) -> Text {
  claim result == @gap.head + "[" + @letters + "]" + @gap.tail

  @gap.bracketed(@letters)
}

// For comparing with other words, and never for showing.
pub fn Restoration.word(self) -> Text { @gap.head + @letters + @gap.tail }

// A loose piece of floor that joins one edge of a hole.
pub data Fragment { side: Side, letters: Text }

// The stroke at that edge is part of a whole letter again, so it goes.
pub fn Gap.joined(self, fragment: Fragment) -> Gap {
  claim result.head.starts_with(@head) and result.tail.ends_with(@tail)
  claim result.space + width(fragment.letters) == @space

  // A word that fitted still does, unless the fragment contradicts it or leaves none of it to
  // restore.
  claim every word: Text {
    if @admits_word(word) and result.agrees_with(word) { result.admits_word(word) }
  } by {
    spec before = word[@head.size..word.size - @tail.size]
    spec after = word[result.head.size..word.size - result.tail.size]
    match fragment.side {
      :left => widths_add_up(before, fragment.letters, after)
      :right => widths_add_up(before, after, fragment.letters)
    }
  }

  space = @space - width(fragment.letters)
  strokes = @strokes.filter(stroke => stroke.side != fragment.side)
  match fragment.side {
    :left => Gap { head: @head + fragment.letters, space, tail: @tail, strokes }
    :right => Gap { head: @head, space, tail: fragment.letters + @tail, strokes }
  }
}
