// A line such as `= der die das` is checked as the grammar loads, and changes nothing but the
// corrections.

import agreement { Grammar, GrammarError }
import random
import ./helpers/outcomes { described }
import ./helpers/worlds

fn with_line(line: Str) -> Grammar {
  Grammar(`S -> N "." | N "barks"`, "dog dogs \"12:30\": N\n<number>: N\n{line}")
}

fn error_of(line: Str) -> Text {
  _ = with_line(line) catch e { return "{e}" }
  "no error"
}

test "a line of forms needs two different words" {
  expect error_of(each("=", "= dog", "= dog dog", `= dog "dog"`))
    == "word list, line 3: a line of forms needs at least two different words"
  expect Grammar(
    "S -> W",
    each("l'a: W\n= l'a l’a", "\u{e9}: W\n= \u{e9} e\u{301}"),
  ) fails GrammarError { part: :word_list, line: 2, .. }
}

test "a form has to be listed or quoted in a rule, just as it's spelled" {
  word = each("dgos", "Dog", "dog.", "12")
  expect error_of("= dog {word}")
    == "word list, line 3: {word} is neither listed nor quoted in a rule"
}

test "<number> and a lone mark aren't forms, even if they're listed" {
  expect error_of("= dog <number>") == "word list, line 3: <number> can't be a form of a word"
  expect error_of("= dog .") == "word list, line 3: . can't be a form of a word"
  for mark in `(["“„«¿¡.,;:!?…)]”»`.chars {
    expect with_line("= dog \"{mark}\"\n\"{mark}\": N") fails GrammarError { line: 3, .. }
  }
}

test "a line of forms loads with no warnings, even before its words are listed" {
  line = each("= dog barks", `= dog "12:30"  # note: odd`, "= - ... o’er\n- ... o'er: N")
  expect with_line(line).warnings().is_empty()
}

test "a line with a colon still lists the word =" {
  expect with_line("= equals: N").parse(each("= barks", "equals barks")) is :accepted(_)
}

table with_marks(word: Str) -> Text {
  "u"  => "in."
  "v"  => "in"
  "w"  => "(w)"
  else => "."
}

test "lines of forms change no split, outcome or warning" (seed: u64) {
  var rng = random.new(seed)
  world = worlds.random_world(edit rng)
  spelled = worlds.with_spellings(world, with_marks)
  (rules, word_list) = (worlds.rules_text(spelled), worlds.word_list_text(spelled))
  plain = worlds.load(rules, word_list) else return

  forms = world.words().map(word => with_marks(word)).filter(word => word != ".")
  if forms.size < 2 { return }

  grammar = Grammar(rules, "{word_list}= {forms.join(" ")}\n= {forms[1]} {forms[0]}")
  words = worlds.random_sentence(edit rng, world, 5).map(word => with_marks(word))
  text = words.join(" ") + ["", ".", "!"][rng.below(3)]
  expect grammar.split(text) == plain.split(text) and grammar.warnings() == plain.warnings()
  expect described(grammar.parse(text)) == described(plain.parse(text))
  expect described(grammar.parse_words(words)) == described(plain.parse_words(words))
}
