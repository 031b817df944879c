// Reads the text of a grammar's rules and of its word list. Each is read a line at a time, and
// nothing here looks at how the lines fit together.

import scan { Scanner }
import unicode

pub table Part | label: Str {
  rules        | "rules"
  word_list    | "word list"
}

// Why a grammar was refused. Lines count from 1.
pub data GrammarError { part: Part, line: Int, message: Text }

GrammarError is Shown {
  fn text(self) -> Text { "{@part.label}, line {@line}: {@message}" }
}

pub type Term = value(Text) | variable(Text)
pub data Feature { name: Text, term: Term }

// A category with its features, as in NP[num=?n, case=acc].
pub data Symbol { category: Text, features: List<Feature> = [] }

pub type Element = symbol(Symbol) | literal(Text)
pub data Rule { line: Int, head: Symbol, body: List<Element> }

// A line of the word list, which gives each of its words all of its entries.
pub data Listing { line: Int, words: List<Text>, entries: List<Symbol> }

// A line such as `= der die das`, whose words are forms of one word.
pub data FormLine { line: Int, words: List<Text> }

// A line such as `+ l' d'`, whose words join the next one.
pub data JoinLine { line: Int, words: List<Text> }

pub data WordList {
  listings: List<Listing> = [],
  form_lines: List<FormLine> = [],
  join_lines: List<JoinLine> = [],
}

// Returns a Rule for each alternative, in the order that they're written.
pub fn read_rules(text: Str) -> List<Rule> fails GrammarError {
  var rules = List<Rule>()
  seen = visible(text)
  for index, line in seen.lines() {
    var input = scanner(line)
    if input.skip_to_token() is none { continue }
    read_rule_line(edit input, index + 1, edit rules) catch e {
      fail GrammarError { part: :rules, line: index + 1, message: explain(e) }
    }
  }

  rules
}

pub fn read_word_list(text: Str) -> WordList fails GrammarError {
  var list = WordList {}
  seen = visible(text)
  for index, line in seen.lines() {
    var input = scanner(line)
    if input.skip_to_token() is none { continue }
    read_word_line(edit input, index + 1, edit list) catch e {
      fail GrammarError { part: :word_list, line: index + 1, message: explain(e) }
    }
  }

  list
}

// Leaves out the characters that only guide the layout of text, or two names that look the same
// could differ. Joiners are kept, since they change how a word looks.
pub fn visible(text: Str) -> Text { unicode.split_where(text, is_invisible).join("") }

pub fn is_invisible(c: Char) -> Bool {
  c is '\u{ad}' | '\u{200b}' | '\u{2060}' | '\u{feff}'  // These allow or forbid a line break.
    or c is '\u{61c}' | '\u{200e}' | '\u{200f}'  // These and the rest set the direction.
    or c is '\u{202a}'..='\u{202e}' | '\u{2066}'..='\u{2069}'
}

fn scanner(line: Str) -> Scanner { scan.new(line, scan.Comments { line: "#" }) }

fn explain(error: scan.ParseError) -> Text { "{error.message} at column {error.column}" }

fn read_rule_line(edit input: Scanner, line: Int, edit rules: List<Rule>) {
  // A line that begins with a bar has more alternatives for the rule above it.
  head = if rules.last() is some(above) and input.eat_token("|") {
    copy above.head
  } else {
    symbol = read_symbol(edit input)
    input.expect_token("->")
    symbol
  }

  rules.push(Rule { line, head, body: read_body(edit input) })
  while input.eat_token("|") { rules.push(Rule { line, head, body: read_body(edit input) }) }
  input.expect_end()
}

// An empty body has to be written as (), or a stray bar would make its category optional.
fn read_body(edit input: Scanner) -> List<Element> {
  if input.eat_token("()") { return [] }

  var body: List<Element> = [read_element(edit input)]
  while input.skip_to_token() is some(next) and next != '|' { body.push(read_element(edit input)) }
  body
}

fn read_element(edit input: Scanner) -> Element {
  if input.eat_token("\"") { return :literal(read_quoted(edit input)) }
  :symbol(read_symbol(edit input))
}

fn read_word_line(edit input: Scanner, line: Int, edit list: WordList) {
  if read_words_after(input, "=") is some(words) {
    list.form_lines.push(FormLine { line, words })
  } else if read_words_after(input, "+") is some(words) {
    list.join_lines.push(JoinLine { line, words })
  } else {
    list.listings.push(read_listing(edit input, line))
  }
}

// Returns none if the line doesn't begin with the sign, or is a listing, as `= equals: N` is.
fn read_words_after(take input: Scanner, sign: Str) -> List<Text>? {
  if not input.eat_token(sign) { return none }

  var words = List<Text>()
  while input.skip_to_token() is some(next) {
    if next == ':' { return none }
    words.push(read_word(edit input, "a word or a colon"))
  }

  words
}

fn read_listing(edit input: Scanner, line: Int) -> Listing {
  var words: List<Text> = [read_word(edit input, "a word")]
  while not input.eat_token(":") { words.push(read_word(edit input, "a word or a colon")) }

  var entries: List<Symbol> = [read_symbol(edit input)]
  while input.eat_token("|") { entries.push(read_symbol(edit input)) }
  input.expect_end()
  Listing { line, words, entries }
}

// A word is kept as it's spelled, since a correction shows it.
fn read_word(edit input: Scanner, expected: Str) -> Text {
  if input.eat_token("\"") { return read_quoted(edit input) }
  read_spelling(edit input, expected, c => not c.is_space() and c is not ':' | '#' | '"')
}

// Reads what follows an opening quote. A word can't be empty, so three quotes are the quote mark.
fn read_quoted(edit input: Scanner) -> Text {
  start = input.offset()
  _ = input.eat("\"")
  _ = input.eat_chars_while(c => c != '"' and not c.is_space())
  word: Text = input.text_since(start)
  if not input.eat("\"") { fail input.error("expected a closing quote after one word") }
  word
}

fn read_symbol(edit input: Scanner) -> Symbol {
  var symbol = Symbol { category: read_token(edit input, "a category", is_in_name) }
  if not input.eat_token("[") or input.eat_token("]") { return symbol }

  loop {
    name = read_token(edit input, "a feature", is_in_name)
    if symbol.features.any(feature => feature.name == name) {
      fail input.error("{name} is given twice")
    }

    input.expect_token("=")
    symbol.features.push(Feature { name, term: read_term(edit input) })
    if input.eat_token("]") { return symbol }
    if not input.eat_token(",") { fail input.error("expected a comma or a closing bracket") }
  }
}

fn read_term(edit input: Scanner) -> Term {
  if input.eat_token("?") {
    return :variable(read_token(edit input, "a variable", is_in_name))
  }

  :value(read_token(edit input, "a value", is_in_value))
}

// Tokens are normalized, so that an accent is the same however it was typed.
fn read_token(edit input: Scanner, expected: Str, accepts: fn(Char) -> Bool) -> Text {
  unicode.nfc(read_spelling(edit input, expected, accepts))
}

fn read_spelling(edit input: Scanner, expected: Str, accepts: fn(Char) -> Bool) -> Text {
  _ = input.skip_to_token()
  token = input.eat_chars_while(accepts)
  if token.is_empty() { fail input.error("expected {expected}") }
  token
}

// Any visible character outside ASCII will do, since many scripts need marks as well as letters.
fn is_in_name(c: Char) -> Bool {
  c is 'a'..='z' | 'A'..='Z' | '0'..='9' | '_' or (Int(c) > 127 and not c.is_space())
}

// A value may be a unit, such as km/h, m^2 or %.
fn is_in_value(c: Char) -> Bool {
  is_in_name(c) or c is '+' | '-' | '*' | '/' | '^' | '.' | '%' | '$'
}
