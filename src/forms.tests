// Every word on the lines is listed.
fn forms_of(lines: Str, words: [Text], rules: Str = "S -> W") -> List<Text> {
  grammar = Grammar(rules, "{lines}\n{lines.replace("=", "").replace("\n", "")}: W")
  of_words(grammar, words).map(forms => forms.map(form => copy form.word).join(" "))
}

test "a word's forms are those on its own lines, in their order and each once" {
  expect forms_of("= lie lies lay\n= laid lay lays lie", ["lies", "lay", "lays", "x"])
    == ["lie lay", "lie lies laid lays", "laid lay lie", ""]
}

test "a word finds its forms whatever its apostrophe, and they're spelled as on their first line" {
  expect forms_of("= a’ b‘ e\u{301}\n= a' b' \u{e9}", [each("a'", "a‘", "\u{ad}a’")])
    == ["b‘ e\u{301}"]
}

test "only a first word finds the forms that it has in lower case" {
  expect forms_of("= sie ihr\n= Sie Ihnen Ihr", ["„", "Sie", "Sie", "sie"])
    == ["", "Ihr Ihnen", "Ihnen Ihr", "ihr"]
}

test "a first word's capital goes to each form that it would still find" {
  line = "= kg MW 'tis mW l’Italie ¿qué ’em 5g ßa ǆa ıs e\u{301}"
  expect forms_of(line, ["Kg"]) == ["MW 'Tis mW L’Italie ¿Qué ’Em 5g ßa ǅa Is E\u{301}"]
  expect forms_of(line, [each("MW", "‘Tis")])[0].starts_with("Kg ")
  expect forms_of(line, [each("mW", "l'Italie", "5g")])[0].starts_with("kg ")
}

test "only a last word finds forms without its final mark, and only if the grammar drops that" {
  lines = "= in on\n= in. kg"
  expect forms_of(lines, ["in.", "in."]) == ["kg", "in on kg"]
  expect forms_of(lines, ["In."]) == ["In On Kg"]
  expect forms_of(lines, ["in.", "in."], `S -> W "."`) == ["kg", "kg"]
}

test "a form has the entries that it would have if it were typed there" {
  grammar = Grammar("S -> A", "x bill in: A\nBill in.: B\n= x bill in.")
  words: List<Text> = ["X", "x", "x"]
  for at, forms in of_words(grammar, words) {
    expect forms.size == 2
    for form in forms {
      expect form.entries
        == lookup.look_up(grammar, words[..at] + [form.word] + words[at + 1..])[at]
    }
  }
}
