fn small_grammar(rules: Str = "S -> W") -> Grammar {
  Grammar(rules, "dog etc. (a) [sic] ¿qué? l'eau mW élan: W\nBill: Name\nbill: V\nSie sie: W")
}

fn split_up(sentence: Str) -> Text { split(small_grammar(), sentence).join("/") }

fn entry_counts(sentence: Str) -> List<Int> {
  grammar = small_grammar()
  lookup.look_up(grammar, split(grammar, sentence)).map(entries => Int(entries.size))
}

test "words are split at any space, and from the punctuation around them" {
  expect split_up(" dog\tdog\u{a0}l'eau\n") == "dog/dog/l'eau"
  expect split_up("¿dog, (cat); «dog» , dog") == "¿/dog/,/(/cat/)/;/«/dog/»/,/dog"
  expect split_up(each("", " ", "...")) == ""
}

test "a word that's listed with its punctuation keeps it" {
  expect split_up("Etc., (etc.) etc.") == "Etc./,/(/etc./)/etc."
  expect split_up("(a), («[sic]») ¿qué?.") == "(a)/,/(/«/[sic]/»/)/¿qué?"
}

test "a word comes out whole from any marks around it" {
  word = each("dog", "etc.", "(a)", "[sic]", "¿qué?", "l'eau", "un-known", "-2.5")
  before = each("", "(", "¿", "\"", "«[", "¡„(“")
  after = each("", ")", ",", "?\"", "]»;", "…”:!.“")
  marks_before = before.chars.map(mark => "{mark}/").join("")
  marks_after = after.chars.map(mark => "/{mark}").join("")
  expect split_up("{before}{word}{after} dog") == "{marks_before}{word}{marks_after}/dog"
}

test "a word may be listed with several marks at each end" {
  grammar = Grammar("S -> W", "¡¡¡olé!!! olé: W")
  expect split(grammar, "(¡¡¡olé!!!),") == ["(", "¡¡¡olé!!!", ")", ","]
}

test "a word that's listed with a mark may have a capital only if it's first" {
  expect split_up("( Etc. dog") == "(/Etc./dog"
  expect split_up("dog Etc. dog") == "dog/Etc/./dog"
}

test "a word is found among a great many marks" {
  words = split(small_grammar(), "{"(".repeat(50_000)}(a){")".repeat(50_000)}")
  expect words.size == 100_001 and words[50_000] == "(a)"
}

test "a mark that ends the sentence is dropped, unless the grammar has it" {
  expect split_up(each("dog.", "dog ?", "dog?!")) == "dog"
  expect split_up("dog. dog") == "dog/./dog"
  expect split(small_grammar(`S -> W "?"`), "dog?") == ["dog", "?"]
}

test "only the first word may have a capital that isn't listed" {
  expect entry_counts("Élan Dog") == [1, 0]
  expect entry_counts("¡Dog") == [0, 1]
  expect entry_counts("Bill Bill bill") == [2, 1, 1]
  expect entry_counts("Sie") == [1]
  expect entry_counts(each("MW", "DOG", "dOg")) == [0]
}

test "splitting loses nothing but spaces, invisible characters and final marks" (sentence: Text) {
  joined = split(small_grammar(), sentence).join("")
  rest =
    unicode.words(visible(sentence)).join("").strip_prefix(joined) else panic("the words changed")
  expect rest.chars.all(c => c is '.' | '!' | '?')
}

test "a first word may have a capital after its listed mark, or one that's Turkish" {
  grammar = Grammar("S -> W", "¿qué? 'tis iyi ışık: W")
  sentence = each("¿Qué?", "'Tis", "İyi", "Işık")
  expect lookup.look_up(grammar, split(grammar, sentence)).map(entries => entries.size) == [1]
}
