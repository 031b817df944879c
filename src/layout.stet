// Writes a correction into the text that was typed, and leaves the rest of that text as it was.

import unicode
import ./marks { end_marks }
import ./notation { is_invisible, visible }
import ./forms { Form }

// A word or a mark, with the spaces and invisible characters that come before it. If it's
// joined to the word before it, those spaces are written only if the text needs them.
data Piece { before: Text, text: Text, is_new: Bool = false, is_joined: Bool = false }

// There's a piece for each word, and then one for each final mark that was dropped. But if the last
// word is a mark that serves twice, as in `in.` `.`, it has no piece of its own, and `shared_mark`
// is its position.
pub type Layout { pieces: List<Piece>, after: Text, shared_mark: Size? }

// The words have to be one of the text's splits, and `cuts` has the positions that follow its cuts.
pub fn Layout.new(text: Str, words: [Text], cuts: [Size]) -> Layout {
  var pieces = List<Piece>(), rest = text
  loop {
    (before, next) = unicode.split_prefix_where(rest, c => c.is_space() or is_invisible(c))
    if next.is_empty() {
      for position in cuts {
        pieces[position].before.add(" ")
        pieces[position].is_joined = true
      }

      shares_mark = words.last() is some(last)
        and not (pieces.get(words.size - 1) is some(piece) and visible(piece.text) == last)
      return Layout {
        pieces,
        after: before,
        shared_mark: if shares_mark { some(words.size - 1) } else { none },
      }
    }

    end = end_of_visible(next, words.get(pieces.size)?.size else 1)
    pieces.push(Piece { before, text: next[..end] })
    rest = next[end..]
  }
}

// Lays out a caller's own split, with a space between its words.
pub fn of_words(words: [Text]) -> Layout {
  pieces = List.filled_by(words.size, at => Piece {
    before: if at == 0 { "" } else { " " },
    text: words[at],
  })

  Layout { pieces, after: "", shared_mark: none }
}

// Returns where the first few visible bytes end.
fn end_of_visible(text: Str, size: Size) -> Size {
  var seen = 0
  for (at, c) in unicode.char_indices(text) {
    if seen == size { return at }
    if not is_invisible(c) { seen += c.utf8_size() }
  }

  text.size
}

// Returns the text with these forms at their positions, or none if no spaces get it accepted.
// `joins` has the positions that follow a joining word, once the forms are in.
pub fn Layout.with_forms(
  self,
  swaps: [(Size, Form)],
  joins: [Size],
  is_accepted: fn(Str) -> Bool,
) -> Text? {
  var swapped = copy self
  for (position, form) in swaps {
    swapped.pieces[position].text = form.word
    swapped.pieces[position].is_new = true
    if edit swapped.pieces.get(position + 1) is some(next) { next.is_joined = false }
  }

  for position in joins {
    if position != @shared_mark { swapped.pieces[position].is_joined = true }
  }

  (last, form) = swaps.last() else return swapped.spaced(is_accepted)
  if not @pieces[last + 1..].all(piece => end_marks.has(piece.text)) {
    return swapped.spaced(is_accepted)
  }

  // The later endings are for a grammar that needs a doubled mark, or has no place for the old
  // word's own.
  marked = swapped.with_marks_after(last, @final_marks_in(last, form))
  marked.undoubled_after(last).spaced(is_accepted)
    else marked.spaced(is_accepted)
    else swapped.spaced(is_accepted)
}

// Returns the marks at the end of a typed word that are the sentence's, or the sentence's too. Only
// final marks can follow the word.
fn Layout.final_marks_in(self, position: Size, form: Form) -> Text {
  if not form.dropped.is_empty() { return form.dropped }

  mark: Text = visible(@pieces[position].text).last_bytes(1)
  if end_marks.has(mark) and (@shared_mark is not none or position == @pieces.size - 1) {
    mark
  } else {
    ""
  }
}

fn Layout.with_marks_after(self, position: Size, marks: Str) -> Layout {
  added = marks.chars.map(mark => Piece { before: "", text: "{mark}" })
  Layout { ..self, pieces: @pieces[..position + 1] + added + @pieces[position + 1..] }
}

// Lets a new word stand for the final marks that touch it, as far as it ends in them.
fn Layout.undoubled_after(take self, position: Size) -> Layout {
  var marks = "", count = 0
  while @touches_previous(position + 1 + marks.size) {
    marks.add(@pieces[position + 1 + marks.size].text)
    if @pieces[position].text.ends_with(marks) { count = marks.size }
  }

  unseen = @pieces[position + 1..][..count].map(piece => copy piece.before).join("")
  @pieces[position].text.add(unseen)
  @pieces.remove_range(position + 1, position + 1 + count)
  self
}

// A new word may be listed with a mark that it now touches, as "mar." is, and would take that mark
// in. Joined words may be read as others too, as `d'` `or` are if "d'or" is listed. So they're all
// set apart, and then each space that isn't needed is taken out again.
fn Layout.spaced(self, is_accepted: fn(Str) -> Bool) -> Text? {
  plain = @text_with(Set())
  if is_accepted(plain) { return plain }

  joints = @joints()
  var spaces = Set.of(joints)
  if not is_accepted(@text_with(spaces)) { return none }
  while @take_out(joints.filter(joint => spaces.has(joint)), edit spaces, is_accepted) {}
  @text_with(spaces)
}

// Returns the pieces that are joined, and those that touch the one before them around the new or
// joined words. The best places to keep a space come last: next to a new word, and not at a join.
fn Layout.joints(self) -> List<Size> {
  var found = Set<Size>()
  for position, piece in @pieces {
    joins_next = @pieces.get(position + 1)?.is_joined == true
    if not (piece.is_new or piece.is_joined or joins_next) { continue }
    if piece.is_joined { found.add(position) }

    var first = position, last = position
    while @touches_previous(first) { first -= 1 }
    while @touches_previous(last + 1) { last += 1 }
    for joint in first + 1..=last { found.add(joint) }
  }

  found.keys().sorted_by(joint => {
    (not @pieces[joint].is_joined, @pieces[joint - 1].is_new or @pieces[joint].is_new)
  })
}

fn Layout.touches_previous(self, position: Size) -> Bool {
  0 < position < @pieces.size and not @pieces[position].before.chars.any(c => c.is_space())
}

// Takes out those of the candidates that the text can do without, and says whether there were any.
// Each try is a parse, so it tries many at once.
fn Layout.take_out(
  self,
  candidates: [Size],
  edit spaces: Set<Size>,
  is_accepted: fn(Str) -> Bool,
) -> Bool {
  decreases candidates.size

  if candidates.is_empty() { return false }

  fewer = spaces.difference(Set.of(candidates))
  if is_accepted(@text_with(fewer)) {
    spaces = fewer
    return true
  }

  if candidates.size == 1 { return false }
  half = candidates.size / 2
  took_early = @take_out(candidates[..half], edit spaces, is_accepted)
  @take_out(candidates[half..], edit spaces, is_accepted) or took_early
}

// Has a space before each of these pieces, and none before any other that's joined.
fn Layout.text_with(self, spaces: Set<Size>) -> Text {
  var text = ""
  for position, piece in @pieces {
    if spaces.has(position) {
      text.add(piece.before)
      if @touches_previous(position) { text.add(" ") }
    } else if piece.is_joined {
      text.add(unicode.words(piece.before).join(""))
    } else {
      text.add(piece.before)
    }

    text.add(piece.text)
  }

  text + @after
}
