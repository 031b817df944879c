// Works out which values could reach each feature in a sentence, so that a search which has to try
// them all needn't try a gender for a number.

import graph { UnionFind }
import ../grammar { Grammar, Rule }

// By category and then by feature.
pub data Candidates { values: List<List<List<Size>>> }

pub fn for_sentence(grammar: Grammar, words: [List<Size>]) -> Candidates {
  var first_id = List<Size>(), count = 0
  for category in grammar.categories {
    first_id.push(count)
    count += category.features.size
  }

  // Features that share a variable in some rule are one family, and a value can reach any of them.
  var families = UnionFind.new(), given = List<(Size, Size)>()
  for id in usable_rules(grammar, words) {
    add_rule(grammar.rules[id], first_id, edit families, edit given)
  }

  family_of = families.labels(count)
  var by_family = List.filled(count, Set<Size>())
  for (feature, value) in given { by_family[family_of[feature]].add(value) }

  Candidates {
    values: List.filled_by(first_id.size, id => {
      size = grammar.categories[id].features.size
      family_of[first_id[id]..first_id[id] + size].map(family => by_family[family].keys())
    }),
  }
}

// Returns the words' entries, and the rules whose parts can all be made from those. So a rule for a
// currency that the sentence doesn't name gives it no value to try.
fn usable_rules(grammar: Grammar, words: [List<Size>]) -> Set<Size> {
  var usable = Set.of(words.flat_map(ids => ids))
  var needed_by = List.filled(grammar.categories.size, List<Size>())
  for id in grammar.categories.flat_map(category => category.rules) {
    if grammar.rules[id].body.is_empty() { usable.add(id) }
    for part in grammar.rules[id].body { needed_by[part.category].push(id) }
  }

  var parts_made = Map<Size, Int>(), done = 0
  while done < usable.size {
    category = grammar.rules[usable.key_at(done)].head.category
    for id in replace(edit needed_by[category], []) {
      parts_made.increment(id)
      if parts_made[id] == grammar.rules[id].body.size { usable.add(id) }
    }

    done += 1
  }

  usable
}

// Joins the features that share a variable, and lists each fixed value with its feature.
fn add_rule(
  rule: Rule,
  first_id: [Size],
  edit families: UnionFind,
  edit given: List<(Size, Size)>,
) {
  var first_use = Map<Size, Size>()
  for symbol in [rule.head] + rule.body {
    for slot, term in symbol.terms {
      feature = first_id[symbol.category] + slot
      match term {
        :value(value) => given.push((feature, value))
        :variable(variable) =>
          _ = families.union(first_use.get_or_insert(variable, feature), feature)
      }
    }
  }
}
