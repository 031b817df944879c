// Corrects texts on random grammars whose words are easily confused, since they differ only in a
// capital or a mark. The words have to be the model's, and the text has to keep to what was typed.

import agreement { Correction, Grammar }
import random { Rng }
import ../helpers/fixed_run { count_kinds }
import ../helpers/worlds
import ../models/prose_model { with_capital }

const spellings: List<Text> = [
  "in", "in.", "In", "in!", "in.)", "(in", "on", "on.", "mW", "..", ".)", ".", ".", "!", "(", ")",
]

const endings: List<Text> = ["", "", ".", ".", ".", "!", "..", ".!", "\t.", "?\t"]

fn is_mark(word: Str) -> Bool { word is "." | "!" | "(" | ")" }

fn is_accepted(grammar: Grammar, text: Str) -> Bool { grammar.parse(text) is :accepted(_) }

// Its spaces are tabs, to tell them from those that a correction adds.
fn random_text(edit rng: Rng, words: [Text]) -> Text {
  var text = ""
  for at, word in words {
    may_touch = at > 0 and (words[at - 1] == "(" or (is_mark(word) and word != "("))
    if at > 0 and not (may_touch and rng.chance(0.8)) { text.add("\t") }
    text.add(if at == 0 and rng.chance(0.3) { with_capital(word) } else { copy word })
  }

  text + endings[rng.below(endings.size)]
}

fn without_ending(text: Str) -> Text { text.replace("\t", "").replace(" ", "").trim_chars(marks) }

const marks = ascii_set(".!?")

type Seen = no_correction | as_typed | added_space | lost_mark | other_split

fn check_text(grammar: Grammar, typed: Str, correction: Correction) -> Seen {
  text = correction.text
  expect is_accepted(grammar, text) and text.count("\t") == typed.count("\t")
  expect without_ending(text) == without_ending(correction.words.join(""))
  for at, byte in text.bytes {
    if byte == ' ' { expect not is_accepted(grammar, text[..at] + text[at + 1..]) }
  }

  final = typed.trim().last_bytes(1)
  if final is "." | "!" | "?" and not text.trim().ends_with(final) {
    expect correction.changes.last()?.typed.ends_with(final) == true
    expect not is_accepted(grammar, text.trim() + final)
    return :lost_mark
  }

  if text.contains(" ") { return :added_space }
  if grammar.split(text) == correction.words { :as_typed } else { :other_split }
}

fn compare(seed: u64) -> List<Seen> {
  var rng = random.new(seed), seen = List<Seen>()
  world = worlds.random_world(edit rng)
  var listed = Set.of(rng.sample(spellings, 8)).keys()
  if listed.find_where(word => is_mark(word)) is some(at) { listed.swap(at, rng.below(3)) }
  spelled_as =
    Map.of(world.words(), word => (copy word, copy listed[world.words().find(word) else 0]))
  forms = listed.first_items(5).filter(word => not is_mark(word))
  if forms.size < 2 { return seen }

  lines = List.filled_by(2, _ => rng.sample(forms, rng.between(2, forms.size)))
  with_marks = forms.flat_map(word => ["{word}.", "{word}!", "{word})", "({word}"].list())
  spare = listed + with_marks.filter(_ => rng.chance(0.4))
  spelled = worlds.with_spellings(world, word => spelled_as.get(word) else word)
  word_list = worlds.word_list_text(spelled)
    + "{spare.join(" ")}: Spare\n"
    + lines.map(line => "= {line.join(" ")}\n").join("")
  grammar = worlds.load(worlds.rules_text(spelled), word_list) else return seen

  for _ in 0..8 {
    words = worlds.random_sentence(edit rng, world, 5).map(word => copy spelled_as[word])
    text = random_text(edit rng, words)
    corrections = grammar.correct(text, 9999)
    if grammar.parse(text) is not :mistake(_) {
      expect corrections.is_empty()
      continue
    }

    expect corrections.map(each => copy each.words)
      == prose_model.corrections(grammar, lines, grammar.split(text))
    if corrections.is_empty() { seen.push(:no_correction) }
    for correction in corrections { seen.push(check_text(grammar, text, correction)) }
  }

  seen
}

test "a text's corrections are the model's, and keep to what was typed" (seed: u64) {
  set_time_limit(120s)
  _ = compare(seed)
}

test "a fixed run of texts is corrected, with every kind of change to the text" {
  set_time_limit(120s)
  seen = count_kinds(4000, compare)
  expect Seen.all.all(kind => seen[kind] >= 5)
}
