// Traces each broken agreement back to the two words whose values meet there.

import ./forest { Use }
import ./grammar { Grammar }
import ./links { Groups, Source }
import ./reading { Reading }
import ./search/search { Closest }

// A reading with the fewest broken agreements, and a clash for each of those, in the words' order.
pub data Mistake { reading: Reading, clashes: List<Clash> }

// The side that's earlier in the sentence is first, except that what a rule needs is always last.
pub data Clash { first: Side, second: Side }

// The text is that of the words from start up to end, which make a word or phrase of this category.
pub data Side {
  cause: Cause,
  text: Text,
  start: Size,
  end: Size,
  category: Text,
  feature: Text,
  value: Text,
}

// Where a value comes from. `phrase` means that the rule on this line gives it to the whole phrase,
// and `rule` that the rule needs it of one of the phrase's parts.
pub type Cause = word | phrase(Int) | rule(Int)

Mistake is Shown {
  fn text(self) -> Text { @clashes.map(clash => "{clash}").join("; ") }
}

Clash is Shown {
  fn text(self) -> Text { "{@first}, but {@second}" }
}

Side is Shown {
  fn text(self) -> Text {
    subject = if @start == @end { "the empty {@category}" } else { "\"{@text}\"" }
    match @cause {
      :word | :phrase(_) => "{subject} has {@feature}={@value}"
      :rule(line) => "the rule on line {line} needs {@feature}={@value} in {subject}"
    }
  }
}

pub fn explain(grammar: Grammar, words: [Text], closest: Closest) -> Mistake {
  tree = closest.tree
  all = links.all_links(grammar, tree)
  broken = links.broken_links(all, closest.values)
  if broken.size != closest.broken {
    panic("the values break as many links as the search counted")
  }

  groups = Groups(grammar, tree, links.holding_links(all, closest.values))
  var clashes = List<Clash>()
  for link in broken {
    (upper, lower) =
      clearest_pair(grammar, tree, groups.sources_of(link, true), groups.sources_of(link, false))
    sides = [upper, lower]
      .map(source => side_of(grammar, words, tree, source))
      .sorted_by(side => (side.cause is :rule(_), side.start, side.end))

    clashes.push(Clash { first: sides[0], second: sides[1] })
  }

  clashes.sort_by(clash => (clash.first.start, clash.second.start))

  // The search may have guessed a value that nothing gives, so these come from the groups.
  Mistake { reading: reading.with_values(grammar, words, tree, groups.values()), clashes }
}

// Picks a source from each side. Words are clearer than rules, and so are two that are close.
fn clearest_pair(
  grammar: Grammar,
  tree: [Use],
  uppers: [Source],
  lowers: [Source],
) -> (Source, Source) {
  pairs = uppers.filter_map(upper => {
    lower = try lowers.min_by(lower => obscurity(grammar, tree, upper, lower))
    (upper, copy lower)
  })

  // If one side had no source, it could take the other's value, and one link fewer would break.
  pairs.min_by(((upper, lower)) => obscurity(grammar, tree, upper, lower))
    else panic("each side of a broken link has a source")
}

fn obscurity(grammar: Grammar, tree: [Use], a: Source, b: Source) -> (Int, Int) {
  left = tree[a.end().node]
  right = tree[b.end().node]
  gap = max(left.start, right.start) - min(left.end, right.end)
  (rank(cause_of(grammar, tree, a)) + rank(cause_of(grammar, tree, b)), gap)
}

table rank(cause: Cause) -> Int {
  :word      => 0
  :phrase(_) => 1
  :rule(_)   => 2
}

fn cause_of(grammar: Grammar, tree: [Use], source: Source) -> Cause {
  :line(line) = grammar.rules[tree[source.end().node].rule].origin else return :word
  if source.is_upper { :rule(line) } else { :phrase(line) }
}

fn side_of(grammar: Grammar, words: [Text], tree: [Use], source: Source) -> Side {
  use = tree[source.end().node]
  owner = grammar.categories[grammar.rules[tree[source.link.lower.node].rule].head.category]
  Side {
    cause: cause_of(grammar, tree, source),
    text: words[use.start..use.end].join(" "),
    start: use.start,
    end: use.end,
    category: grammar.categories[grammar.rules[use.rule].head.category].name,
    feature: owner.features.key_at(source.link.slot),
    value: grammar.values.key_at(source.value),
  }
}
