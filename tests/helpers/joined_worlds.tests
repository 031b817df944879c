// Random grammars with a `+` line, and texts for them whose joined words are easily read as others.

import agreement { Grammar }
import random { Rng }
import ../models/cut_model
import ./worlds { World }

const elisions: List<Text> = ["l'", "d'", "d'l'", "L'", "(l'", "'"]
const others: List<Text> = ["a", "a.", "l'a", "l'a.", "d'a)", "(a", ".", ".", "(", ")"]
const scraps: List<Text> = ["l'", "L'", "d’", "D'", "‘", "a", "A", "(", ")", ".", "\"", " "]

fn random_text(edit rng: Rng, words: [Text]) -> Text {
  var text = ""
  for word in words {
    text.add(if rng.chance(0.15) { scraps[rng.below(scraps.size)] } else { word })
    if rng.chance(if word.ends_with("'") { 0.1 } else { 0.8 }) { text.add(" ") }
  }

  if rng.chance(0.3) {
    text = text.first_bytes(1).upper_ascii() + text[text.first_bytes(1).size..]
  }

  text.trim_end() + ["", ".", "!"][rng.below(3)]
}

// A random grammar without its `+` line, and with it.
pub data Pair {
  plain: Grammar,
  grammar: Grammar,
  joining: List<Text>,
  world: World,
  spelled_as: Map<Text, Text>,
}

// Returns none if the rules have a circle.
pub fn random_pair(edit rng: Rng) -> Pair? {
  world = worlds.random_world(edit rng)
  listed = rng.sample(elisions, 3) + rng.sample(others, 4)
  joining = listed.first_items(rng.between(1, 3)).list()

  var spellings = Set.of(listed).keys()
  rng.shuffle(edit spellings)
  spelled_as =
    Map.of(world.words(), word => (copy word, spellings.pop() else panic("there are enough")))
  spelled = worlds.with_spellings(world, word => spelled_as.get(word) else word)
  rules = worlds.rules_text(spelled)
  forms = spelled_as.values().filter(word => word is not "." | "(" | ")")
  word_list = worlds.word_list_text(spelled)
    + "{listed.join(" ")}: Spare\n"
    + if forms.size < 2 { "" } else { "= {forms.join(" ")}\n" }
  plain = try worlds.load(rules, word_list)

  grammar = Grammar(rules, "{word_list}+ {joining.join(" ")}")
  Pair { plain, grammar, joining, world, spelled_as }
}

// Returns a text, and the same with a space at each cut.
pub fn Pair.random_texts(self, edit rng: Rng) -> (Text, Text) {
  words = worlds.random_sentence(edit rng, @world, 5).map(word => copy @spelled_as[word])
  text = random_text(edit rng, words)
  spaced = cut_model.spaced(@plain, @joining, text)
  (text, spaced)
}
