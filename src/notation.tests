fn plain(category: Str) -> Element { :symbol(Symbol { category }) }

fn rules_error(text: Str) -> Text {
  _ = read_rules(text) catch e { return "{e}" }
  "no error"
}

fn word_list_error(text: Str) -> Text {
  _ = read_word_list(text) catch e { return "{e}" }
  "no error"
}

test "a rule has symbols with values and variables, and quoted words" {
  head = Symbol { category: "Speed", features: [Feature { name: "unit", term: :value("km/h") }] }
  part = Symbol { category: "Zähler", features: [Feature { name: "num", term: :variable("n") }] }
  expect read_rules(`Speed[unit=km/h]->Zähler[ num = ?n ] "#" End[]  # A comment.`)
    == [Rule { line: 1, head, body: [:symbol(part), :literal("#"), plain("End")] }]
}

test "each alternative is a rule, on the line where it's written" {
  head = Symbol { category: "S" }
  expect read_rules("# A comment.\r\n\r\nS -> A B | ()\r\n  | C") == [
    Rule { line: 3, head, body: [plain("A"), plain("B")] },
    Rule { line: 3, head, body: [] },
    Rule { line: 4, head, body: [plain("C")] },
  ]
}

test "a line of the word list can have several words and several entries" {
  entries = [Symbol { category: "A" }, Symbol { category: "B" }].list()
  expect read_word_list("\nl'eau \"12:30\" \"\"\" ,: A | B # A comment.").listings
    == [Listing { line: 2, words: ["l'eau", "12:30", "\"", ","], entries }]
}

test "a line that begins with = has forms, unless it has a colon outside quotes and comments" {
  list = read_word_list(" = a \"12:30\" = # note: odd\n=b cafe\u{301}\n= equals: N\n=>: N")
  expect list.form_lines == [
    FormLine { line: 1, words: ["a", "12:30", "="] },
    FormLine { line: 2, words: ["b", "cafe\u{301}"] },
  ]
  expect list.listings.map(listing => listing.words) == [["=", "equals"], ["=>"]]
  expect read_word_list(each(`= a "b`, `"=" a b`, "a = b")) fails GrammarError { line: 1, .. }
}

test "a line that begins with + has joining words, unless it has a colon in the same way" {
  list = read_word_list(" + l' \"a:b'\" # note: odd\n+d’\n+\n+ plus: N\n+1: N")
  expect list.join_lines == [
    JoinLine { line: 1, words: ["l'", "a:b'"] },
    JoinLine { line: 2, words: ["d’"] },
    JoinLine { line: 3, words: [] },
  ]
  expect list.listings.map(listing => listing.words) == [["+", "plus"], ["+1"]]
  expect read_word_list(each(`+ "l'`, `"+" l'`, "l' + d'")) fails GrammarError { line: 1, .. }
}

test "a mistake in a rule is reported with its place" {
  expect rules_error("S -> A\nS -> B |") == "rules, line 2: expected a category at column 9"
  expect rules_error("| A") == "rules, line 1: expected a category at column 1"
  expect rules_error("S -> A[n=]") == "rules, line 1: expected a value at column 10"
  expect rules_error("S -> A[n=?]") == "rules, line 1: expected a variable at column 11"
  expect rules_error("S -> A[n=a, n=b]") == "rules, line 1: n is given twice at column 14"
  expect rules_error("S -> A[n=a|b]")
    == "rules, line 1: expected a comma or a closing bracket at column 11"
  expect rules_error(`S -> "New York"`)
    == "rules, line 1: expected a closing quote after one word at column 10"
  expect read_rules(each("S A", "S -> () A", "S ->", `S -> ""`)) fails GrammarError { line: 1, .. }
}

test "a mistake in the word list is reported with its place" {
  expect word_list_error("dog N") == "word list, line 1: expected a word or a colon at column 6"
  expect word_list_error("a: A\n: N") == "word list, line 2: expected a word at column 1"
  expect read_word_list(each("dog:", "dog: N V")) fails GrammarError { part: :word_list, .. }
}

test "a character is left out only if Unicode says that it needn't be shown" {
  all = List.filled_by(0x11_0000, code => Char.of(u32(code))).filter_map(c => c)
  kept = Set.of(visible(all.map(c => "{c}").join("")).char_list())
  expect all.all(c => kept.has(c) or unicode.is_default_ignorable(c))
}
