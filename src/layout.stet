// Writes a correction into the text that was typed, and leaves the rest of that text as it was.

import unicode
import ./notation { is_invisible }
import ./sentence { Form }

// A word or a mark, with the spaces and invisible characters that come before it.
data Piece { before: Text, text: Text, is_new: Bool = false }

// There's a piece for each word, and then one for each final mark that was dropped.
pub type Layout { pieces: List<Piece>, after: Text }

// The words have to be one of the text's splits.
pub fn Layout.new(text: Str, words: [Text]) -> Layout {
  var pieces = List<Piece>(), rest = text
  loop {
    (before, next) = unicode.split_prefix_where(rest, c => c.is_space() or is_invisible(c))
    if next.is_empty() { return Layout { pieces, after: before } }

    end = end_of_visible(next, words.get(pieces.size)?.size else 1)
    pieces.push(Piece { before, text: next[..end] })
    rest = next[end..]
  }
}

// Returns where the first few visible bytes end.
fn end_of_visible(text: Str, size: Size) -> Size {
  var seen = 0
  for (at, c) in unicode.char_indices(text) {
    if seen == size { return at }
    if not is_invisible(c) { seen += c.utf8_size() }
  }

  text.size
}

// Returns the text with these forms at their positions, or none if no spaces get it accepted.
pub fn Layout.with_forms(self, swaps: [(Size, Form)], is_accepted: fn(Str) -> Bool) -> Text? {
  var swapped = copy self
  for (position, form) in swaps {
    swapped.pieces[position].text = form.word
    swapped.pieces[position].is_new = true
  }

  swapped.spaced(is_accepted)
}

// A new word may be listed with a mark that it now touches, as "mar." is, and would take that mark
// in. So it's set apart from its marks, and then each space that isn't needed is taken out again.
fn Layout.spaced(self, is_accepted: fn(Str) -> Bool) -> Text? {
  plain = @text_with(Set())
  if is_accepted(plain) { return plain }

  joints = @joints()
  var spaces = Set.of(joints)
  if not is_accepted(@text_with(spaces)) { return none }
  while @take_out(joints.filter(joint => spaces.has(joint)), edit spaces, is_accepted) {}
  @text_with(spaces)
}

// Returns the pieces that touch the one before them, around the new words. Those that are next to a
// new word come last, since that's the best place to keep a space.
fn Layout.joints(self) -> List<Size> {
  var outer = List<Size>(), inner = List<Size>()
  for position, piece in @pieces {
    if not piece.is_new { continue }

    var first = position, last = position
    while @touches_previous(first) { first -= 1 }
    while @touches_previous(last + 1) { last += 1 }
    for joint in first + 1..=last {
      if joint == position or joint == position + 1 { inner.push(joint) } else { outer.push(joint) }
    }
  }

  outer + inner
}

fn Layout.touches_previous(self, position: Size) -> Bool {
  0 < position < @pieces.size and not @pieces[position].before.chars.any(c => c.is_space())
}

// Takes out those of the candidates that the text can do without, and says whether there were any.
// Each try is a parse, so it tries many at once.
fn Layout.take_out(
  self,
  candidates: [Size],
  edit spaces: Set<Size>,
  is_accepted: fn(Str) -> Bool,
) -> Bool {
  if candidates.is_empty() { return false }

  fewer = spaces.difference(Set.of(candidates))
  if is_accepted(@text_with(fewer)) {
    spaces = fewer
    return true
  }

  if candidates.size == 1 { return false }
  half = candidates.size / 2
  took_early = @take_out(candidates[..half], edit spaces, is_accepted)
  @take_out(candidates[half..], edit spaces, is_accepted) or took_early
}

// Adds a space before each of these pieces.
fn Layout.text_with(self, spaces: Set<Size>) -> Text {
  var text = ""
  for position, piece in @pieces {
    text.add(piece.before)
    if spaces.has(position) { text.add(" ") }
    text.add(piece.text)
  }

  text + @after
}
