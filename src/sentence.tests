fn small_grammar(rules: Str = "S -> W") -> Grammar {
  Grammar(rules, "dog etc. (a) [sic] ¿qué? l'eau mW élan: W\nBill: Name\nbill: V\nSie sie: W")
}

fn split_up(sentence: Str) -> Text { split(small_grammar(), sentence).join("/") }

fn entry_counts(sentence: Str) -> List<Int> {
  grammar = small_grammar()
  look_up(grammar, split(grammar, sentence)).map(entries => Int(entries.size))
}

test "words are split at any space, and from the punctuation around them" {
  expect split_up(" dog\tdog\u{a0}l'eau\n") == "dog/dog/l'eau"
  expect split_up("¿dog, (cat); «dog» , dog") == "¿/dog/,/(/cat/)/;/«/dog/»/,/dog"
  expect split_up(each("", " ", "...")) == ""
}

test "a word that's listed with its punctuation keeps it" {
  expect split_up("Etc., (etc.) etc.") == "Etc./,/(/etc./)/etc."
  expect split_up("(a), («[sic]») ¿qué?.") == "(a)/,/(/«/[sic]/»/)/¿qué?"
}

test "a word comes out whole from any marks around it" {
  word = each("dog", "etc.", "(a)", "[sic]", "¿qué?", "l'eau", "un-known", "-2.5")
  before = each("", "(", "¿", "\"", "«[", "¡„(“")
  after = each("", ")", ",", "?\"", "]»;", "…”:!.“")
  marks_before = before.chars.map(mark => "{mark}/").join("")
  marks_after = after.chars.map(mark => "/{mark}").join("")
  expect split_up("{before}{word}{after} dog") == "{marks_before}{word}{marks_after}/dog"
}

test "a word may be listed with several marks at each end" {
  grammar = Grammar("S -> W", "¡¡¡olé!!! olé: W")
  expect split(grammar, "(¡¡¡olé!!!),") == ["(", "¡¡¡olé!!!", ")", ","]
}

test "a word that's listed with a mark may have a capital only if it's first" {
  expect split_up("( Etc. dog") == "(/Etc./dog"
  expect split_up("dog Etc. dog") == "dog/Etc/./dog"
}

test "a word is found among a great many marks" {
  words = split(small_grammar(), "{"(".repeat(50_000)}(a){")".repeat(50_000)}")
  expect words.size == 100_001 and words[50_000] == "(a)"
}

test "a mark that ends the sentence is dropped, unless the grammar has it" {
  expect split_up(each("dog.", "dog ?", "dog?!")) == "dog"
  expect split_up("dog. dog") == "dog/./dog"
  expect split(small_grammar(`S -> W "?"`), "dog?") == ["dog", "?"]
}

test "only the first word may have a capital that isn't listed" {
  expect entry_counts("Élan Dog") == [1, 0]
  expect entry_counts("¡Dog") == [0, 1]
  expect entry_counts("Bill Bill bill") == [2, 1, 1]
  expect entry_counts("Sie") == [1]
  expect entry_counts(each("MW", "DOG", "dOg")) == [0]
}

test "splitting loses nothing but spaces, invisible characters and final marks" (sentence: Text) {
  joined = split(small_grammar(), sentence).join("")
  rest =
    unicode.words(visible(sentence)).join("").strip_prefix(joined) else panic("the words changed")
  expect rest.chars.all(c => c is '.' | '!' | '?')
}

test "a first word may have a capital after its listed mark, or one that's Turkish" {
  grammar = Grammar("S -> W", "¿qué? 'tis iyi ışık: W")
  sentence = each("¿Qué?", "'Tis", "İyi", "Işık")
  expect look_up(grammar, split(grammar, sentence)).map(entries => entries.size) == [1]
}

// Every word on the lines is listed.
fn forms_of(lines: Str, words: [Text], rules: Str = "S -> W") -> List<Text> {
  grammar = Grammar(rules, "{lines}\n{lines.replace("=", "").replace("\n", "")}: W")
  look_up_forms(grammar, words).map(forms => forms.map(form => copy form.word).join(" "))
}

test "a word's forms are those on its own lines, in their order and each once" {
  expect forms_of("= lie lies lay\n= laid lay lays lie", ["lies", "lay", "lays", "x"])
    == ["lie lay", "lie lies laid lays", "laid lay lie", ""]
}

test "a word finds its forms whatever its apostrophe, and they're spelled as on their first line" {
  expect forms_of("= a’ b‘ e\u{301}\n= a' b' \u{e9}", [each("a'", "a‘", "\u{ad}a’")])
    == ["b‘ e\u{301}"]
}

test "only a first word finds the forms that it has in lower case" {
  expect forms_of("= sie ihr\n= Sie Ihnen Ihr", ["„", "Sie", "Sie", "sie"])
    == ["", "Ihr Ihnen", "Ihnen Ihr", "ihr"]
}

test "a first word's capital goes to each form that it would still find" {
  line = "= kg MW 'tis mW l’Italie ¿qué ’em 5g ßa ǆa ıs e\u{301}"
  expect forms_of(line, ["Kg"]) == ["MW 'Tis mW L’Italie ¿Qué ’Em 5g ßa ǅa Is E\u{301}"]
  expect forms_of(line, [each("MW", "‘Tis")])[0].starts_with("Kg ")
  expect forms_of(line, [each("mW", "l'Italie", "5g")])[0].starts_with("kg ")
}

test "only a last word finds forms without its final mark, and only if the grammar drops that" {
  lines = "= in on\n= in. kg"
  expect forms_of(lines, ["in.", "in."]) == ["kg", "in on kg"]
  expect forms_of(lines, ["In."]) == ["In On Kg"]
  expect forms_of(lines, ["in.", "in."], `S -> W "."`) == ["kg", "kg"]
}

test "a form has the entries that it would have if it were typed there" {
  grammar = Grammar("S -> A", "x bill in: A\nBill in.: B\n= x bill in.")
  words: List<Text> = ["X", "x", "x"]
  for at, forms in look_up_forms(grammar, words) {
    expect forms.size == 2
    for form in forms {
      expect form.entries == look_up(grammar, words[..at] + [form.word] + words[at + 1..])[at]
    }
  }
}
