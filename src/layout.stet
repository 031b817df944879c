// Writes a correction into the text that was typed, and leaves the rest of that text as it was.

import unicode
import ./forms { Form }
import ./marks { end_marks }
import ./notation { is_invisible, visible }

// A word or a mark, with the spaces and invisible characters that were typed before it.
data Piece {
  before: Text,
  text: Text,
  follows_cut: Bool = false,  // It's apart from the word before it, though no space was typed.
  is_joined: Bool = false,    // It follows a joining word, so it's spaced only if it has to be.
  is_new: Bool = false,       // It was swapped in.
}

fn Piece.has_space(self) -> Bool { @before.chars.any(c => c.is_space()) }

// A new word that only final marks follow, and the sentence's marks that the old word ended in.
data Ending { position: Size, marks: Text }

// There's a piece for each word, and then one for each final mark that was dropped. But if the last
// word is a mark that serves twice, as in `in.` `.`, it has no piece of its own, and `shared_mark`
// is its position.
pub type Layout {
  pieces: List<Piece>,
  after: Text = "",
  shared_mark: Size? = none,
  ending: Ending? = none,
}

// The words have to be one of the text's splits, and `cuts` has the positions that follow its cuts.
pub fn of_text(text: Str, words: [Text], cuts: [Size]) -> Layout {
  var pieces = List<Piece>(), (gap, rest) = split_after_gap(text)
  while not rest.is_empty() {
    end = end_of_visible(rest, words.get(pieces.size)?.size else 1)
    pieces.push(Piece { before: gap, text: rest[..end] })
    (gap, rest) = split_after_gap(rest[end..])
  }

  for position in cuts {
    pieces[position].follows_cut = true
    pieces[position].is_joined = true
  }

  shared_mark = find_shared_mark(pieces, words)
  Layout { pieces, after: gap, shared_mark }
}

fn split_after_gap(text: Str) -> (Str, Str) {
  unicode.split_prefix_where(text, c => c.is_space() or is_invisible(c))
}

// Returns the position of the last word, if it has no piece of its own.
fn find_shared_mark(pieces: [Piece], words: [Text]) -> Size? {
  last_word = try words.last()
  position = words.size - 1
  if pieces.get(position) is some(piece) and visible(piece.text) == last_word { return none }
  position
}

// Lays out a caller's own split, with a space between its words.
pub fn of_words(words: [Text]) -> Layout {
  pieces = List.filled_by(words.size, at => Piece {
    before: if at == 0 { "" } else { " " },
    text: words[at],
  })

  Layout { pieces }
}

// Returns where the first few visible bytes end.
fn end_of_visible(text: Str, size: Size) -> Size {
  var seen = 0
  for (at, c) in unicode.char_indices(text) {
    if seen == size { return at }
    if not is_invisible(c) { seen += c.utf8_size() }
  }

  text.size
}

// Puts each form in at its position. The swaps have to be in order.
pub fn Layout.with_forms(self, swaps: [(Size, Form)]) -> Layout {
  var swapped = Layout { ..self, ending: @ending_for(swaps) }
  for (position, form) in swaps {
    swapped.pieces[position].text = form.word
    swapped.pieces[position].is_new = true
    if edit swapped.pieces.get(position + 1) is some(next) { next.is_joined = false }
  }

  swapped
}

// Returns none unless the text's last word, apart from final marks, is swapped.
fn Layout.ending_for(self, swaps: [(Size, Form)]) -> Ending? {
  (position, form) = try swaps.last()
  if not @pieces[position + 1..].all(piece => end_marks.has(piece.text)) { return none }
  Ending { position, marks: @final_marks_in(position, form) }
}

// Returns the marks at the end of a typed word that are the sentence's, or the sentence's too. Only
// final marks can follow the word.
fn Layout.final_marks_in(self, position: Size, form: Form) -> Text {
  if not form.dropped.is_empty() { return form.dropped }

  mark: Text = visible(@pieces[position].text).last_bytes(1)
  if end_marks.has(mark) and (@shared_mark is not none or position == @pieces.size - 1) {
    mark
  } else {
    ""
  }
}

// `joins` has the positions that follow a joining word.
pub fn Layout.with_joins(take self, joins: [Size]) -> Layout {
  for position in joins {
    if position != @shared_mark { @pieces[position].is_joined = true }
  }

  self
}

// Returns the closest text to what was typed that's accepted, or none if no spaces get it accepted.
pub fn Layout.accepted_text(self, is_accepted: pure fn(Str) -> Bool) -> Text? {
  claim if result is some(text) { is_accepted(text) }

  ending = @ending else return @spaced(is_accepted)

  // The sentence keeps its marks, and shares them with the new word if it can. A grammar may need
  // them doubled instead, or have no place for those that the old word ended in.
  with_marks = @with_marks_after(ending.position, ending.marks)
  with_marks.undoubled_after(ending.position).spaced(is_accepted)
    else with_marks.spaced(is_accepted)
    else @spaced(is_accepted)
}

fn Layout.with_marks_after(self, position: Size, marks: Str) -> Layout {
  added = marks.chars.map(mark => Piece { before: "", text: "{mark}" })
  Layout { ..self, pieces: @pieces[..position + 1] + added + @pieces[position + 1..] }
}

// Lets a new word stand for the final marks that touch it, as far as it ends in them.
fn Layout.undoubled_after(take self, position: Size) -> Layout {
  var marks = "", count = 0
  while @touches_previous(position + 1 + marks.size) {
    marks.add(@pieces[position + 1 + marks.size].text)
    if @pieces[position].text.ends_with(marks) { count = marks.size }
  }

  unseen = @pieces[position + 1..][..count].map(piece => copy piece.before).join("")
  @pieces[position].text.add(unseen)
  @pieces.remove_range(position + 1, position + 1 + count)
  self
}

// A new word may be listed with a mark that it now touches, as "mar." is, and would take that mark
// in. Joined words may be read as others too, as `d'` `or` are if "d'or" is listed. So they're all
// set apart, and then each space that isn't needed is taken out again.
fn Layout.spaced(self, is_accepted: pure fn(Str) -> Bool) -> Text? {
  claim if result is some(text) { is_accepted(text) }

  plain = @text_with(Set())
  if is_accepted(plain) { return plain }

  joints = @joints()
  var spaces = Set.of(joints)
  if not is_accepted(@text_with(spaces)) { return none }
  while @take_out(joints.filter(joint => spaces.has(joint)), edit spaces, is_accepted) {}
  @text_with(spaces)
}

// Returns the pieces that are joined, and those that touch the one before them around the new or
// joined words. The best places to keep a space come last: next to a new word, and not at a join.
fn Layout.joints(self) -> List<Size> {
  var found = Set<Size>()
  for position, piece in @pieces {
    joins_next = @pieces.get(position + 1)?.is_joined == true
    if not (piece.is_new or piece.is_joined or joins_next) { continue }
    if piece.is_joined { found.add(position) }

    var first = position, last = position
    while @touches_previous(first) { first -= 1 }
    while @touches_previous(last + 1) { last += 1 }
    for joint in first + 1..=last { found.add(joint) }
  }

  found.keys().sorted_by(joint => {
    (not @pieces[joint].is_joined, @pieces[joint - 1].is_new or @pieces[joint].is_new)
  })
}

fn Layout.touches_previous(self, position: Size) -> Bool {
  0 < position < @pieces.size
    and not @pieces[position].follows_cut
    and not @pieces[position].has_space()
}

// Takes out those of the candidates that the text can do without, and says whether there were any.
// Each try is a parse, so it tries many at once.
fn Layout.take_out(
  self,
  candidates: [Size],
  edit spaces: Set<Size>,
  is_accepted: pure fn(Str) -> Bool,
) -> Bool {
  claim identical(spaces, old spaces) or is_accepted(@text_with(spaces))
  decreases candidates.size

  if candidates.is_empty() { return false }

  fewer = spaces.difference(Set.of(candidates))
  if is_accepted(@text_with(fewer)) {
    spaces = fewer
    return true
  }

  if candidates.size == 1 { return false }
  half = candidates.size / 2
  took_early = @take_out(candidates[..half], edit spaces, is_accepted)
  @take_out(candidates[half..], edit spaces, is_accepted) or took_early
}

// Has a space before each of these pieces, and at each cut that's no longer joined. It has none
// before any other piece that's joined.
fn Layout.text_with(self, spaces: Set<Size>) -> Text {
  var text = ""
  for position, piece in @pieces {
    if spaces.has(position) or (piece.follows_cut and not piece.is_joined) {
      text.add(piece.before)
      if not piece.has_space() { text.add(" ") }
    } else if piece.is_joined {
      text.add(unicode.words(piece.before).join(""))
    } else {
      text.add(piece.before)
    }

    text.add(piece.text)
  }

  text + @after
}
