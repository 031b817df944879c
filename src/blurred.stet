// A parse with every form of every word would make a phrase for each pair of currencies, say,
// though the sentence has nothing to do with most of them. So it begins with the values that
// weren't typed blurred into one, and tells them apart only if its cheapest trees use them.

import ./bindings { Bindings }
import ./chart { Chart, Features, Found, NoContext, Priced }
import ./forest
import ./grammar { Grammar, Rule, Symbol, Term }
import ./patterns { Pattern }

// The values that are told apart. The rest all count as `blur`, which no grammar has.
data Focus { values: Set<Size>, blur: Size }

fn Focus.blurs(self, term: Term) -> Bool { term is :value(value) and not @values.has(value) }

// `swapped` has each entry that only a swap gives, after the place of its word.
data Context { focus: Focus, swapped: Set<(Size, Size)> }

data Blurred { bindings: Bindings }

Blurred is Features {
  fn entry_cost(context: Context, place: Size, entry: Size) -> Int {
    Int(context.swapped.has((place, entry)))
  }

  fn begin(rule: Rule) -> Blurred { Blurred { bindings: Bindings.begin(rule) } }

  fn advance(self, rule: Rule, position: Size, phrase: Blurred) -> Priced<Blurred>? {
    wrapped(try @bindings.advance(rule, position, phrase.bindings))
  }

  // Only a head has values to blur, since those that a rule asks of its parts are always in focus.
  fn finish(self, rule: Rule, context: Context) -> List<Priced<Blurred>> {
    focus = context.focus
    heads = if rule.head.terms.any(term => focus.blurs(term)) {
      terms = rule.head.terms.map(term => if focus.blurs(term) { :value(focus.blur) } else { term })
      @bindings.finish(Rule { ..rule, head: Symbol { ..rule.head, terms } }, NoContext {})
    } else {
      @bindings.finish(rule, NoContext {})
    }

    heads.map(head => wrapped(head))
  }

  fn needs(self, part: Symbol) -> Pattern { @bindings.needs(part) }

  fn offers(self) -> Pattern { @bindings.offers() }
}

fn wrapped(step: Priced<Bindings>) -> Priced<Blurred> {
  Priced { cost: step.cost, features: Blurred { bindings: step.features } }
}

// A chart's items, and those of them that are sentences.
pub data Cheapest { items: List<Found>, sentences: List<Size> }

// Finds the consistent trees that use the fewest of the entries in `swapped`, which are among the
// words' entries. Blurring never makes values clash, so it loses no tree. Once the cheapest trees
// have no blurred value, they're just those that an exact parse would find.
pub fn parse(grammar: Grammar, words: [List<Size>], take swapped: Set<(Size, Size)>) -> Cheapest {
  var focus = Focus { values: grammar.asked_for, blur: grammar.values.size }
  for position, entries in words {
    for entry in entries {
      if not swapped.has((position, entry)) { focus.take_in(grammar.rules[entry]) }
    }
  }

  var context = Context { focus, swapped }
  loop {
    rough = parse_once(grammar, words, context)
    used = rough.rules_used()
    known = context.focus.values.size
    for (_, rule) in used { context.focus.take_in(grammar.rules[rule]) }
    if context.focus.values.size == known { return rough }

    // Any real tree that's as cheap is among those, so it needs none of the other entries.
    narrowed = List.filled_by(words.size, at => words[at].filter(entry => used.has((at, entry))))
    exact = parse_once(grammar, narrowed, context)
    if exact.cost() == rough.cost() { return exact }
  }
}

fn Focus.take_in(edit self, rule: Rule) {
  for term in rule.head.terms {
    if term is :value(value) { @values.add(value) }
  }
}

fn parse_once(grammar: Grammar, words: [List<Size>], context: Context) -> Cheapest {
  Chart { items, sentences, .. } = chart.all_trees<Blurred>(grammar, words, context)
  Cheapest { items, sentences }
}

fn Cheapest.cost(self) -> Int? { @items[try @sentences.first()].cost }

// Returns each rule and entry that the trees use, after the place where it starts.
fn Cheapest.rules_used(self) -> Set<(Size, Size)> {
  var used = Set<(Size, Size)>()
  for id in forest.parts_first(@items, @sentences) {
    item = @items[id].item
    if item.kind is :partial(rule, 0) { used.add((item.start, rule)) }
  }

  used
}
