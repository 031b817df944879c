// The punctuation that can come around a word or inside it.

// Each mark is one character.
pub const opening_marks: List<Text> = ["(", "[", "\"", "“", "„", "«", "¿", "¡"]

pub const closing_marks: List<Text> = [
  ".", ",", ";", ":", "!", "?", "…", ")", "]", "\"", "”", "“", "»",
]

pub const end_marks: List<Text> = [".", "!", "?"]  // Each of these is one byte.

// Says whether this is one of the marks that are split off words.
pub fn is_mark(word: Str) -> Bool { opening_marks.has(word) or closing_marks.has(word) }

pub fn is_apostrophe(c: Char) -> Bool { c is '\'' | '’' | '‘' }
