// Random phrases under rules that list their parts one by one, whose words have many entries.

import agreement { Grammar }
import random { Rng }

// Each word is given as its entries, and each entry as a value for each feature.
pub data Phrases { value_counts: List<Int>, phrases: List<List<List<List<Int>>>> }

// Each feature has the number of values that's given for it.
pub fn random_phrases(edit rng: Rng, value_counts: [Int], count: Size, longest: Int) -> Phrases {
  all = combinations(value_counts)
  phrases = List.filled_by(count, _ => {
    List.filled_by(rng.between(2, longest), _ => rng.sample(all, rng.between(1, all.size / 2)))
  })

  Phrases { value_counts, phrases }
}

fn combinations(value_counts: [Int]) -> List<List<Int>> {
  var all: List<List<Int>> = [[]]
  for count in value_counts {
    all = all.flat_map(start => List.filled_by(count, value => start + [Int(value)]))
  }

  all
}

// The words' values come from entries, or else from rules.
pub fn Phrases.grammar(self, has_word_rules: Bool) -> Grammar {
  part = symbol(List.filled_by(@value_counts.size, at => "?x{at}"))
  var rules = "S -> P | S \"and\" P\n", word_list = ""
  longest = @phrases.map(words => words.size).max() else panic("there's a phrase")
  for size in 2..=longest { rules.add("P -> {"{part} ".repeat(size)}\n") }

  for phrase, words in @phrases {
    for at, entries in words {
      for entry in entries.map(values => symbol(values.map(value => "{value}"))) {
        if has_word_rules {
          rules.add("{entry} -> \"w{phrase}_{at}\"\n")
        } else {
          word_list.add("w{phrase}_{at}: {entry}\n")
        }
      }
    }
  }

  Grammar(rules, word_list)
}

fn symbol(terms: [Text]) -> Text {
  "W[{List.filled_by(terms.size, at => "f{at}={terms[at]}").join(", ")}]"
}

pub fn Phrases.text(self) -> Text {
  List
    .filled_by(@phrases.size, phrase => {
      List.filled_by(@phrases[phrase].size, at => "w{phrase}_{at}").join(" ")
    })
    .join(" and ")
}

// Tries every choice of values for each phrase, with each word's closest entry.
pub fn Phrases.fewest_clashes(self) -> Int {
  @phrases.sum(words => {
    least(combinations(@value_counts).map(chosen => {
      words.sum(entries => least(entries.map(entry => differences(entry, chosen))))
    }))
  })
}

fn differences(a: [Int], b: [Int]) -> Int {
  List.filled_by(a.size, at => Int(a[at] != b[at])).sum()
}

fn least(counts: [Int]) -> Int { counts.min() else panic("there's a count") }
