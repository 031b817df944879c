// Compares cutting with a model that's written from the ticket. It asks a grammar with no `+` line
// which words are unknown, and types a space at each cut.

import agreement { Grammar }
import random { Rng }
import ../helpers/outcomes { described }
import ../helpers/worlds { World }

const elisions: List<Text> = ["l'", "d'", "d'l'", "L'", "(l'", "'"]
const others: List<Text> = ["a", "a.", "l'a", "l'a.", "d'a)", "(a", ".", ".", "(", ")"]
const scraps: List<Text> = ["l'", "L'", "d’", "D'", "‘", "a", "A", "(", ")", ".", "\"", " "]

// Returns how many of the word's characters are cut off.
pub fn model_cut(joining: [Text], word: Str, is_first: Bool) -> Int? {
  typed = word.replace("’", "'").replace("‘", "'")
  letters = typed.trim_chars(before_letters)
  at = typed.bytes.find_bytes(letters) else panic("it's a part of the word")
  lowered = typed[..at] + letters.first_bytes(1).lower_ascii() + typed[at + min(letters.size, 1)..]
  joining
    .filter(each => typed.starts_with(each) or (is_first and lowered.starts_with(each)))
    .map(each => Int(each.size))
    .max()
}

const before_letters = ascii_set("'(\"")

// Returns the text with a space at its first cut, or none if it has no cut.
fn cut_once(plain: Grammar, joining: [Text], text: Str) -> Text? {
  :unknown_words(unknown) = plain.parse(text) else return none
  words = plain.split(text)
  var rest = text
  for at, word in words {
    rest = rest.trim_start()
    is_first = words[..at].all(each => each is "(" | "\"")
    if unknown.any(each => each.position == at)
        and model_cut(joining, word, is_first) is some(count) {
      cut = text.size - rest.size + word.char_list()[..count].sum(c => c.utf8_size())
      return "{text[..cut]} {text[cut..]}"
    }

    rest = rest[word.size..]
  }

  none
}

fn random_text(edit rng: Rng, words: [Text]) -> Text {
  var text = ""
  for word in words {
    text.add(if rng.chance(0.15) { scraps[rng.below(scraps.size)] } else { word })
    if rng.chance(if word.ends_with("'") { 0.1 } else { 0.8 }) { text.add(" ") }
  }

  if rng.chance(0.3) {
    text = text.first_bytes(1).upper_ascii() + text[text.first_bytes(1).size..]
  }

  text.trim_end() + ["", ".", "!"][rng.below(3)]
}

// A random grammar without its `+` line, and with it.
pub data Pair {
  plain: Grammar,
  grammar: Grammar,
  joining: List<Text>,
  world: World,
  spelled_as: Map<Text, Text>,
}

// Returns none if the rules have a circle.
pub fn random_pair(edit rng: Rng) -> Pair? {
  world = worlds.random_world(edit rng)
  listed = rng.sample(elisions, 3) + rng.sample(others, 4)
  joining = listed.first_items(rng.between(1, 3)).list()

  var spellings = Set.of(listed).keys()
  rng.shuffle(edit spellings)
  spelled_as =
    Map.of(world.words(), word => (copy word, spellings.pop() else panic("there are enough")))
  spelled = worlds.with_spellings(world, word => spelled_as.get(word) else word)
  rules = worlds.rules_text(spelled)
  forms = spelled_as.values().filter(word => word is not "." | "(" | ")")
  word_list = worlds.word_list_text(spelled)
    + "{listed.join(" ")}: Spare\n"
    + if forms.size < 2 { "" } else { "= {forms.join(" ")}\n" }
  plain = try worlds.load(rules, word_list)

  grammar = Grammar(rules, "{word_list}+ {joining.join(" ")}")
  Pair { plain, grammar, joining, world, spelled_as }
}

// Returns a text, and the same with a space at each cut.
pub fn Pair.random_texts(self, edit rng: Rng) -> (Text, Text) {
  words = worlds.random_sentence(edit rng, @world, 5).map(word => copy @spelled_as[word])
  text = random_text(edit rng, words)
  var spaced = copy text
  while cut_once(@plain, @joining, spaced) is some(next) { spaced = next }
  (text, spaced)
}

type Seen = uncut | accepted | mistake | no_parse | unknown | several_cuts

fn compare(seed: u64) -> List<Seen> {
  var rng = random.new(seed), seen = List<Seen>()
  pair = random_pair(edit rng) else return seen
  Pair { plain, grammar, .. } = pair
  expect grammar.warnings() == plain.warnings()
  for _ in 0..8 {
    (text, spaced) = pair.random_texts(edit rng)
    outcome = grammar.parse(text)
    expect grammar.split(text) == plain.split(spaced)
      and grammar.split(spaced) == plain.split(spaced)
    expect described(outcome) == described(plain.parse(spaced))

    own = plain.split(text)
    expect described(grammar.parse_words(own)) == described(plain.parse_words(own))

    if spaced.size > text.size + 1 { seen.push(:several_cuts) }
    seen.push(match outcome {
      _ if spaced == text => :uncut
      :accepted(_) => :accepted
      :mistake(_) => :mistake
      :no_parse(_) => :no_parse
      :unknown_words(_) => :unknown
    })
  }

  seen
}

test "a text is answered as it would be with no + line and a space at each cut" (seed: u64) {
  _ = compare(seed)
}

test "a fixed run of texts is cut as the model does it, with every kind of outcome" {
  set_time_limit(120s)
  seen = List.filled_by(3000, seed => compare(u64(seed))).flat_map(kinds => kinds)
  expect Seen.all.all(kind => seen.count(each => each == kind) >= 100)
}
