// Which capital a correction's new first word gets, if any.

import agreement { Change, Grammar }
import random
import unicode
import ./helpers/languages { alphabets }
import ./helpers/outcomes { corrected, texts }

fn units(line: Str) -> Grammar {
  word_list = """
    K: U[d=heat]
    kg: U[d=mass]
    s: U[d=time]
    S: U[d=cond]
    delay: T[d=time]
    """
  Grammar(`S -> U[d=?d] "of" T[d=?d]`, "{word_list}\n{line}")
}

test "a capital that's my word's own isn't passed on, where it would spell another word" {
  expect corrected(units("= K kg s"), "K of delay") == ["s of delay"]
  expect units("= K kg s").correct("K of delay", 10)[0].changes
    == [Change { position: 0, typed: "K", replacement: "s" }]
}

test "it's passed on if the line has my word without it" {
  expect corrected(units("= K kg s"), "Kg of delay") == ["S of delay"]
}

test "a line that has both words gives both, since a first S also finds s" {
  expect corrected(units("= K s S"), "K of delay") == ["s of delay", "S of delay"]
}

test "each line is taken by itself, in order" {
  expect corrected(units("k: U[d=kilo]\n= K s\n= k s"), "K of delay")
    == ["s of delay", "S of delay"]
  expect corrected(units("k: U[d=kilo]\n= k s\n= K s"), "K of delay")
    == ["S of delay", "s of delay"]
}

test "a line has my word with its capital even if a final mark was dropped to find it there" {
  grammar = Grammar("S -> U[d=time]", "K K.: U[d=heat]\ns: U[d=time]\nS: U[d=cond]\n= K s")
  expect corrected(grammar, "K.") == ["s."]
}

test "a sentence loses its capital if the line has my word with it, and it would spell another" {
  word_list = "Sie: P[n=3]\nihr: P[n=2]\nIhr: Det\nschlaft: V[n=2]\n= Sie ihr"
  expect corrected(Grammar("S -> P[n=?n] V[n=?n]", word_list), "Sie schlaft.") == ["ihr schlaft."]
}

test "it's passed on if it spells no other word, or if my word is on the line in lower case" {
  word_list = """
    I: P[n=1]
    we: P[n=2]
    were: V[n=2]
    sie Sie: P[n=3]
    ihr: P[n=4]
    Ihr: Det
    schlaft: V[n=4]
    = I we
    = sie ihr
    """
  grammar = Grammar("S -> P[n=?n] V[n=?n]", word_list)
  expect corrected(grammar, "I were.") == ["We were."]
  expect corrected(grammar, "Sie schlaft.") == ["Ihr schlaft."]
}

const letters: List<Text> = ["a", "b", "c", "d", "A", "B", "C", "D"]

// Some letters are units, which are listed or quoted, and each measures something of its own.
fn letter_units(known: [Text], quoted: [Text], lines: [List<Text>]) -> Grammar {
  var rules = `S -> U[d=?d] "of" T[d=?d]`, word_list = ""
  for unit in known {
    word_list.add("thing_{unit}: T[d={unit}]\n")
    if quoted.has(unit) {
      rules.add("\nU[d={unit}] -> \"{unit}\"")
    } else {
      word_list.add("{unit}: U[d={unit}]\n")
    }
  }

  Grammar(rules, word_list + lines.map(line => "= {line.join(" ")}\n").join(""))
}

// Returns what a first word with a capital can be swapped for, as it would be written.
fn first_words(typed: Text, known: [Text], lines: [List<Text>]) -> List<Text> {
  var written = List<Text>()
  for line in lines.filter(line => line.has(typed) or line.has(typed.lower_ascii())) {
    for form in line {
      is_exact = line.has(typed) and known.has(form.upper_ascii())
      written.push_unique(if is_exact { copy form } else { form.upper_ascii() })
    }
  }

  written
}

test "a line that has my word with its capital never gives a unit that's not on it" (seed: u64) {
  var rng = random.new(seed)
  known = rng.sample(letters, 6)
  lines = List.filled_by(rng.between(1, 3), _ => rng.sample(known, rng.between(2, 4)))
  grammar = letter_units(known, rng.sample(known, 2), lines)
  for typed in letters[4..] {
    for meant in known {
      text = "{typed} of thing_{meant}"
      if grammar.parse(text) is not :mistake(_) { continue }

      given = grammar.correct(text, 10).map(correction => copy correction.words[0])
      if not lines.any(line => line.has(typed.lower_ascii())) {
        expect given.all(word => not known.has(word) or lines.any(line => line.has(word)))
      }

      expect given == first_words(typed, known, lines)
        .filter(word => meant == word or meant == word.lower_ascii())
    }
  }
}

fn turkish() -> Grammar {
  word_list = """
    işçi ırmak: N[n=sg]
    işçiler ırmaklar evler: N[n=pl]
    geldi: V[n=sg]
    = işçi işçiler
    = ırmak ırmaklar
    = evler işçi
    """
  Grammar("S -> N[n=?n] V[n=?n]", word_list)
}

test "a new word's i keeps its dot if my first word's capital has one" {
  expect corrected(turkish(), "{each("İ", "I\u{307}")}şçiler geldi.") == ["İşçi geldi."]
  expect texts(turkish().correct_words(["İşçiler", "geldi"], 10)) == ["İşçi geldi"]
}

test "otherwise the capital of i is I" {
  expect corrected(turkish(), "işçiler geldi.") == ["işçi geldi."]
  expect corrected(turkish(), "Irmaklar geldi.") == ["Irmak geldi."]
  expect corrected(turkish(), "Evler geldi.") == ["Işçi geldi."]
}

// Corrects a first word that begins with this, when it's listed with one letter and its other form
// with another. Returns how the new word begins.
fn new_beginning(typed: Str, listed: Str, other: Str) -> Text {
  grammar = Grammar(
    "S -> N[n=?n] V[n=?n]",
    "{listed}x: N[n=pl]\n{other}y: N[n=sg]\nv: V[n=sg]\n= {listed}x {other}y",
  )

  [text] = corrected(grammar, "{typed}x v") else panic("it has one correction")
  text.trim_suffix("y v")
}

// It leaves out second capitals, such as ẞ and the kelvin sign, which a correction never writes.
fn usual_capitals() -> List<(Char, Char)> {
  alphabets().filter(((small, capital)) => capital == unicode.title_char(small) or capital == 'İ')
}

test "a correction never changes a capital that I typed rightly, in any alphabet" {
  before = each("", "¿", "'")
  for (small, capital) in usual_capitals() {
    typed = unicode.nfd("{before}{capital}")
    expect new_beginning(typed, "{before}{small}", "{before}{small}") == "{before}{capital}"
  }
}

test "no other capital gives i a dot, and İ gives no other letter one" {
  for (small, capital) in usual_capitals() {
    if capital != 'İ' { expect new_beginning("{capital}", "{small}", "i") == "I" }
    if small != 'i' { expect new_beginning("İ", "i", "{small}") == "{capital}" }
  }

  expect new_beginning("İ", "i", "i\u{302}") == "I\u{302}"
}
