// An unknown word is cut after a joining word that begins it.

import agreement { Grammar }
import ./helpers/languages { french }

// Returns the words of an accepted text, with a slash between them.
fn accepted_words(grammar: Grammar, text: Str) -> Text {
  :accepted(readings) = grammar.parse(text) else return "not accepted"
  expect readings.count() == 1 and readings.first().words == grammar.split(text)
  grammar.split(text).join("/")
}

fn unknown_in(grammar: Grammar, text: Str) -> List<(Size, Text)> {
  :unknown_words(unknown) = grammar.parse(text) else return []
  unknown.map(word => (word.position, copy word.text))
}

test "a joining word is cut off, and each piece is reported as typed" {
  grammar = french(each("+ l'", "+ l’  # note: before a vowel"))
  expect accepted_words(grammar, each("L'homme dort.", "L' homme dort.")) == "L'/homme/dort"
  expect accepted_words(grammar, "L’Italie dort aujourd’hui.") == "L’/Italie/dort/aujourd’hui"
  expect accepted_words(grammar, "l\u{ad}‘\u{200b}homme dort") == "l‘/homme/dort"
}

test "the rest may be unknown, and isn't the first word" {
  expect unknown_in(french(), "L'hmome dort.") == [(1, "hmome")]
  expect unknown_in(french(), "L'Homme dort.") == [(1, "Homme")]
  expect unknown_in(french(), "L'L'homme dort.") == [(1, "L'homme")]
}

test "only a joining word is cut off, and it may have a capital only if it's first" {
  expect unknown_in(french(), "D'homme dort.") == [(0, "D'homme")]
  expect unknown_in(french(), "Dort L'homme.") == [(1, "L'homme")]
  expect unknown_in(french("+ plus: Adv"), "L'homme dort.") == [(0, "L'homme")]
  expect unknown_in(french("+ l'\nd': Adv"), "D'homme dort.") == [(0, "D'homme")]
  expect unknown_in(french("+ qu'\nqu': Adv"), "QU'homme dort.") == [(0, "QU'homme")]
}

test "my own split is never cut" {
  expect french().parse_words(["L'homme", "dort"]) is :unknown_words(unknown)
    and unknown.map(word => (word.position, copy word.text)) == [(0, "L'homme")]
}

test "a clash counts the pieces' positions" {
  :mistake(mistake) = french().parse("L'homme dorment.") else panic("it's a mistake")
  [clash] = mistake.clashes else panic("it has one clash")
  expect clash.first.text == "homme" and clash.first.start == 1
  expect clash.second.text == "dorment" and clash.second.start == 2
}

test "the longest joining word is cut off, and the rest is read as if a space came before it" {
  grammar = Grammar(
    `S -> "jusqu'" "aujourd'hui" | "qu'" "l'" N | "d'l'" N | "l'" "«" N "»" | "(" S ")"`,
    "+ jusqu' qu' l'\neau: N\nd': P\n+ d' d'l'",
  )

  expect accepted_words(grammar, "Jusqu'aujourd'hui.") == "Jusqu'/aujourd'hui"
  expect accepted_words(grammar, "(Qu'l'eau)") == "(/Qu'/l'/eau/)"
  expect accepted_words(grammar, "d'l'eau") == "d'l'/eau"
  expect accepted_words(grammar, "l'«eau»") == "l'/«/eau/»"
}

test "a known word isn't cut, even with marks around it or in its other splits" {
  grammar = Grammar(`S -> "l'" W "." | "(" W ")"`, "eau in l'eau l'in.: W\n+ l'")
  expect accepted_words(grammar, "(L'eau)") == "(/L'eau/)"
  expect grammar.parse("l'in.") is :no_parse(_) and grammar.split("l'in.") == ["l'in."]
}

test "each piece keeps the marks that it's listed with" {
  grammar = Grammar(`S -> "(l'" W ")" | "l'" W "."`, "etc.: W\n+ l'")
  expect accepted_words(grammar, "(L'etc.)") == "(L'/etc./)"
  expect accepted_words(grammar, "L'etc.") == "L'/etc./."
}

test "a joining word may be cut off a numeral, or have an accent that's typed in two ways" {
  grammar = Grammar("S -> \"\u{e9}'\" Num", "<number>: Num\n+ e\u{301}'")
  typed = each("\u{e9}’", "E\u{301}'")
  expect accepted_words(grammar, "{typed}1.5.") == "{typed}/1.5"
}

test "a word that's nothing but apostrophes is cut only if it's longer than the listed one" {
  grammar = Grammar("S -> W", "' ''': W\n+ '")
  expect grammar.split("’’’") == ["’’’"] and grammar.split("’’’’’") == ["’", "’", "’’’"]
}

test "a long chain of joining words is cut in good time" {
  set_time_limit(120s)
  words = french().split("{"l'(".repeat(20_000)}aujourd'hui{")".repeat(20_000)}")
  expect words.size == 60_001 and words[40_000] == "aujourd'hui"
}
