// Compares the grammars that are refused as circular with the model.

import agreement { Grammar }
import random
import ../helpers/fixed_run { count_kinds }
import ../helpers/worlds { Rule, Symbol, World }
import ../models/circle_model { lines_in_circles }

fn without_variables(rule: Rule) -> Rule {
  Rule { head: fixed_only(rule.head), body: rule.body.map(part => fixed_only(part)) }
}

fn fixed_only(symbol: Symbol) -> Symbol {
  Symbol { ..symbol, features: symbol.features.filter((_, term) => not term.starts_with("?")) }
}

fn without_features(rule: Rule) -> Rule {
  Rule { head: bare(rule.head), body: rule.body.map(part => bare(part)) }
}

fn bare(symbol: Symbol) -> Symbol { Symbol { ..symbol, features: Map() } }

type Seen = no_circle | broken_by_values | broken_only_by_variables | circular

fn compare_world(world: World) -> Seen {
  in_circles = lines_in_circles(world.rules)
  _ = Grammar(worlds.rules_text(world), worlds.word_list_text(world)) catch e {
    expect e.part == :rules and in_circles.has(e.line)
    expect e.message.starts_with(
      "{world.rules[e.line - 1].head.category} can be made of just itself"
    )
    return :circular
  }

  expect in_circles.is_empty()
  if lines_in_circles(world.rules.map(rule => without_features(rule))).is_empty() {
    :no_circle
  } else if lines_in_circles(world.rules.map(rule => without_variables(rule))).is_empty() {
    :broken_by_values
  } else {
    :broken_only_by_variables
  }
}

// Half of the grammars have mostly fixed values in their rules, since those are what break a
// circle.
fn compare(seed: u64) -> List<Seen> {
  var rng = random.new(seed)
  world = worlds.random_world(edit rng, variable_share: if seed % 2 == 0 { 0.8 } else { 0.3 })
  [compare_world(world)]
}

test "any small grammar is refused just if it has a circle" (seed: u64) { _ = compare(seed) }

test "a fixed run of grammars is refused just where it has circles, and has every kind of them" {
  set_time_limit(120s)
  seen = count_kinds(6000, compare)
  expect Seen.all.all(kind => seen[kind] >= 20)
}
