// An Earley parser, which finds every phrase that could be part of the sentence. What it knows
// about a phrase's features is left to a Features type, so one parser can ignore them, enforce them
// or count how many are broken. It always continues from the cheapest item, so the first whole
// sentence that it finds has the least cost.

part proofs/chart

import ./grammar { Grammar, Rule, Symbol, sentence_category }
import ./patterns { Pattern, Patterns }

// What is known about a rule's variables while its parts are being found, and then about the
// features of its head.
pub trait Features: Key + Copy + Owned {
  // Whatever it needs to know about the whole sentence.
  type Context: Owned

  // What it costs to use this entry for the word at this place.
  entry_cost(_context: Self.Context, _place: Size, _entry: Size) -> Int { 0 }

  // Nothing is known yet.
  begin(rule: Rule) -> Self

  // Takes in a phrase as the rule's part at this position, or returns none if it can't be used.
  advance(self, rule: Rule, position: Size, phrase: Self) -> Priced<Self>?

  // Returns what the finished phrase may offer to the rule above it.
  finish(self, rule: Rule, context: Self.Context) -> List<Priced<Self>>

  // The values that a rule insists on for one of its parts, and those that a phrase has. Where they
  // differ, `advance` has to return none, and needn't be called.
  needs(self, _part: Symbol) -> Pattern { [] }
  offers(self) -> Pattern { [] }
}

// The context of a Features type that needs none.
pub data NoContext {}

// The cost is the number of agreements that a step breaks.
pub data Priced<T: Owned> { cost: Int, features: T }

// A whole phrase of a category, or the first few parts of a rule.
pub type Kind = phrase(Size) | partial(Size, Size)

// It covers the words from start up to end, and its state is a position in the chart's states.
pub data Item { kind: Kind, start: Size, end: Size, state: Size }

// How an item was made, from which other items. `advanced` has a partial item and then a phrase.
pub type Way = begun | advanced(Size, Size) | finished(Size)

// An item has only the ways that make it at its least cost.
pub data Found { item: Item, cost: Int, ways: List<Way> }

// The sentences are the items that cover all of the words.
pub data Chart<F: Features> {
  items: List<Found> = [],
  states: Set<F> = Set(),
  sentences: List<Size> = [],
}

// Finds every way to make a sentence at the least cost. Each word is given as its entries.
pub fn all_trees<F: Features>(
  grammar: Grammar,
  words: [List<Size>],
  context: F.Context,
) -> Chart<F> {
  claim result.is_sound(grammar, words, context)

  var parser = Parser<F> { grammar, words, context, keeps_every_way: true }
  parser.find_all_sentences()
  take parser.chart
}

// Finds one way to make a sentence at the least cost. Each item is shown to `is_useful` with its
// features, cheapest first, and nothing is made from one that it turns down.
pub fn first_tree<F: Features, E>(
  grammar: Grammar,
  words: [List<Size>],
  context: F.Context,
  is_useful: fn(Found, F) -> Bool fails E,
) -> Chart<F> fails E {
  claim if succeeds { result.is_sound(grammar, words, context) }

  var parser = Parser<F> { grammar, words, context, keeps_every_way: false }
  parser.find_first_sentence(is_useful)
  take parser.chart
}

// The rules that are waiting for a category at one place in the sentence, and the phrases of it
// that start there. Whichever of a pair arrives second is combined with the other.
data Meeting { waiting: List<Size> = [], phrases: List<Size> = [] }

type Side = waiting | phrases

// It's quicker to try this many items than to look them up.
const few_partners = 16

type Parser<F: Features> {
  grammar: read Grammar,
  words: [List<Size>],
  context: read F.Context,
  keeps_every_way: Bool,  // If not, an item has just the first way that makes it at its least cost.
  chart: Chart<F> = Chart<F> {},
  item_ids: Map<Item, Size> = Map(),
  agenda: Heap<(Int, Size)> = Heap(),            // Each has a cost and an item.
  meetings: Map<(Size, Size), Meeting> = Map(),  // By the place and the category.

  // The patterns of the items on one side of a meeting, if it has many.
  indexes: Map<(Size, Size, Side), Patterns> = Map(),

  // A long sentence takes the same few steps very often. The key is the rule, the position in it
  // and the two states, and the value is a cost and a state.
  steps: Map<(Size, Size, Size, Size), (Int, Size)?> = Map(),
}

fn Parser.find_all_sentences(edit self) {
  proved require @is_sound()
  claim @is_sound() and @chart.grew_from(old @chart)

  @predict(0, sentence_category)
  while @next_item() is some(id) {
    if @chart.sentences.first() is some(best) and @chart.items[id].cost > @chart.items[best].cost {
      return
    }

    if @is_sentence(id) { @chart.sentences.push(id) }
    @build_on(id)
  }
}

fn Parser.find_first_sentence<F: Features, E>(edit self, is_useful: fn(Found, F) -> Bool fails E)
    fails E {
  proved require @is_sound()
  claim @is_sound() and @chart.grew_from(old @chart)

  @predict(0, sentence_category)
  while @next_item() is some(id) {
    found = @chart.items[id]
    if not is_useful(found, @chart.states.key_at(found.item.state)) { continue }
    if @is_sentence(id) {
      @chart.sentences.push(id)
      return
    }

    @build_on(id)
  }
}

// Takes the cheapest item off the agenda.
inline fn Parser.next_item(edit self) -> Size? {
  proved require @is_sound()
  claim @is_sound() and identical(@chart, old @chart)

  while @agenda.pop((a, b) => a < b) is some((cost, id)) {
    // If it costs less now, a cheaper way was found after this was queued.
    if cost <= @chart.items[id].cost { return id }
  }

  none
}

inline fn Parser.is_sentence(self, id: Size) -> Bool {
  item = @chart.items[id].item
  item.start == 0 and item.end == @words.size and item.kind == :phrase(sentence_category)
}

// Adds the items that can be made from this one and those that came before it.
inline fn Parser.build_on(edit self, id: Size) {
  proved require @is_sound()
  claim @is_sound() and @chart.grew_from(old @chart)

  item = @chart.items[id].item
  match item.kind {
    :partial(rule, position) => @continue_rule(id, rule, position)
    :phrase(category) => {
      @meetings[(item.start, category)].phrases.push(id)
      for partial in @partners(id, item.start, category) { @combine(partial, id) }
    }
  }
}

// Begins each way of making a category at a place, unless that has been done.
fn Parser.predict(edit self, place: Size, category: Size) {
  proved require @is_sound()
  claim @is_sound() and @chart.grew_from(old @chart)

  if @meetings.has((place, category)) { return }
  @meetings[(place, category)] = Meeting {}

  grammar = @grammar
  for rule in grammar.categories[category].rules { @begin(rule, place, place, 0) }
  if place == @words.size { return }
  for entry in copy @words[place] {
    if grammar.rules[entry].head.category != category { continue }
    @begin(entry, place, place + 1, F.entry_cost(@context, place, entry))
  }
}

fn Parser.begin(edit self, rule: Size, start: Size, end: Size, cost: Int) {
  proved require @is_sound()
  proved require can_begin(@grammar, @words, rule, start, end)
  claim @is_sound() and @chart.grew_from(old @chart)

  state = @state_id(F.begin(@grammar.rules[rule]))
  @add(Item { kind: :partial(rule, 0), start, end, state }, cost, :begun)
}

fn Parser.continue_rule(edit self, id: Size, rule_id: Size, position: Size) {
  proved require @is_sound()
  proved require id < @chart.items.size
    and @chart.items[id].item.kind == :partial(rule_id, position)
  claim @is_sound() and @chart.grew_from(old @chart)

  grammar = @grammar
  rule = grammar.rules[rule_id]
  item = @chart.items[id].item
  if rule.body.get(position) is some(part) {
    @predict(item.end, part.category)
    @meetings[(item.end, part.category)].waiting.push(id)
    for phrase in @partners(id, item.end, part.category) { @combine(id, phrase) }
    return
  }

  for head in @chart.states.key_at(item.state).finish(rule, @context) {
    phrase = Item { ..item, kind: :phrase(rule.head.category), state: @state_id(head.features) }
    @add(phrase, @chart.items[id].cost + head.cost, :finished(id))
  }
}

// Returns the items on the other side of a meeting that this one might agree with, in order.
fn Parser.partners(edit self, id: Size, place: Size, category: Size) -> List<Size> {
  proved require @is_sound()
  claim @is_sound() and identical(@chart, old @chart)
  claim every other in result {
    if @chart.items[id].item.kind is :partial(_, _) {
      @chart.is_phrase_at(other, place, category)
    } else {
      @chart.waits_for(@grammar, other, place, category)
    }
  }

  other_side: Side = if @chart.items[id].item.kind is :partial(_, _) { :phrases } else { :waiting }
  meeting = @meetings[(place, category)]
  others = if other_side is :phrases { meeting.phrases[..] } else { meeting.waiting[..] }
  if others.size <= few_partners { return others }

  pattern = @chart.pattern_of(@grammar, id)
  if pattern.all(value => value is none) { return others }

  edit index = @indexes.get_or_insert_by((place, category, other_side), () => Patterns())
  for other in others[index.size..] { index.push(@chart.pattern_of(@grammar, other)) }
  index.agreeing_with(pattern).map(at => others[at])
}

// Returns what a partial item needs of its next part, or what a phrase offers.
fn Chart.pattern_of(self, grammar: Grammar, id: Size) -> Pattern {
  item = @items[id].item
  features = @states.key_at(item.state)
  match item.kind {
    :partial(rule, position) => features.needs(grammar.rules[rule].body[position])
    :phrase(_) => features.offers()
  }
}

fn Parser.combine(edit self, partial_id: Size, phrase_id: Size) {
  proved require @is_sound()
  proved require @chart.can_combine(@grammar, partial_id, phrase_id)
  claim @is_sound() and @chart.grew_from(old @chart)

  partial = @chart.items[partial_id].item
  phrase = @chart.items[phrase_id].item
  :partial(rule, position) = partial.kind else panic("only a partial item waits")
  (step_cost, state) = @step(rule, position, partial.state, phrase.state) else return

  item = Item { kind: :partial(rule, position + 1), start: partial.start, end: phrase.end, state }
  cost = @chart.items[partial_id].cost + @chart.items[phrase_id].cost + step_cost
  @add(item, cost, :advanced(partial_id, phrase_id))
}

fn Parser.step(edit self, rule: Size, position: Size, state: Size, phrase: Size) -> (Int, Size)? {
  proved require @is_sound()
  claim @is_sound() and @chart.grew_from(old @chart)
  claim if result is some((_, after)) {
    advances(@grammar, @chart.states, rule, position, state, phrase, after)
  }

  key = (rule, position, state, phrase)
  if @steps.get(key) is some(known) { return known }

  next = @chart.states.key_at(state)
    .advance(@grammar.rules[rule], position, @chart.states.key_at(phrase))
  step = next.map(priced => (priced.cost, @state_id(priced.features)))
  @steps[key] = step
  step
}

fn Parser.state_id(edit self, features: F) -> Size {
  proved require @is_sound()
  claim @is_sound() and @chart.grew_from(old @chart)
  claim result < @chart.states.size and @chart.states.key_at(result) == features

  @chart.states.add(features)
  @chart.states.position(features) else panic("the state was just added")
}

fn Parser.add(edit self, item: Item, cost: Int, way: Way) {
  proved require @is_sound()
  proved require @chart.makes(@grammar, @words, @context, way, item)
  claim @is_sound() and @chart.grew_from(old @chart)

  id = @item_ids.get_or_insert(item, @chart.items.size)
  if id == @chart.items.size {
    @chart.items.push(Found { item, cost, ways: [way] })
  } else if cost < @chart.items[id].cost {
    @chart.items[id] = Found { item, cost, ways: [way] }
  } else {
    if cost == @chart.items[id].cost and @keeps_every_way { @chart.items[id].ways.push(way) }
    return
  }

  @agenda.push((cost, id), (a, b) => a < b)
}

// Whether every way that the chart lists really makes its item, and every sentence covers the
// words.
pub spec fn Chart.is_sound(
  self,
  grammar: Grammar,
  words: [List<Size>],
  context: F.Context,
) -> Bool {
  (every found in @items {
    every way in found.ways { @makes(grammar, words, context, way, found.item) }
  })
    and every id in @sentences {
      id < @items.size
        and @items[id].item.kind == :phrase(sentence_category)
        and @items[id].item.start == 0
        and @items[id].item.end == words.size
    }
}

// Whether this is one step of a rule, with the words and the state that the step gives.
spec fn Chart.makes(
  self,
  grammar: Grammar,
  words: [List<Size>],
  context: F.Context,
  way: Way,
  item: Item,
) -> Bool {
  match way {
    :begun => item.kind is :partial(rule, 0)
      and can_begin(grammar, words, rule, item.start, item.end)
      and begins(grammar, @states, rule, item.state)
    :advanced(partial_id, phrase_id) => {
      if not @can_combine(grammar, partial_id, phrase_id) { return false }
      partial = @items[partial_id].item
      phrase = @items[phrase_id].item
      partial.kind is :partial(rule, position)
        and item.kind is :partial(same_rule, next)
        and same_rule == rule
        and next == position + 1
        and item.start == partial.start
        and item.end == phrase.end
        and advances(grammar, @states, rule, position, partial.state, phrase.state, item.state)
    }
    :finished(partial_id) => {
      if partial_id >= @items.size { return false }
      partial = @items[partial_id].item
      partial.kind is :partial(rule, position)
        and rule < grammar.rules.size
        and position >= grammar.rules[rule].body.size
        and item.kind == :phrase(grammar.rules[rule].head.category)
        and item.start == partial.start
        and item.end == partial.end
        and finishes(grammar, @states, context, rule, partial.state, item.state)
    }
  }
}

// A rule begins with no words, and an entry with the word that it belongs to.
spec fn can_begin(
  grammar: Grammar,
  words: [List<Size>],
  rule: Size,
  start: Size,
  end: Size,
) -> Bool {
  if end == start {
    any category in grammar.categories { category.rules.has(rule) }
  } else {
    end == start + 1 and start < words.size and words[start].has(rule)
  }
}

// Whether the phrase is of the category that the rule needs next, and starts where the rule has got
// to.
spec fn Chart.can_combine(self, grammar: Grammar, partial_id: Size, phrase_id: Size) -> Bool {
  phrase_id < @items.size
    and @items[phrase_id].item.kind is :phrase(category)
    and @waits_for(grammar, partial_id, @items[phrase_id].item.start, category)
}

spec fn Chart.waits_for(self, grammar: Grammar, id: Size, place: Size, category: Size) -> Bool {
  id < @items.size
    and @items[id].item.end == place
    and @items[id].item.kind is :partial(rule, position)
    and rule < grammar.rules.size
    and position < grammar.rules[rule].body.size
    and grammar.rules[rule].body[position].category == category
}

spec fn begins<F: Features>(grammar: Grammar, states: Set<F>, rule: Size, state: Size) -> Bool {
  rule < grammar.rules.size
    and state < states.size
    and states.key_at(state) == F.begin(grammar.rules[rule])
}

spec fn advances<F: Features>(
  grammar: Grammar,
  states: Set<F>,
  rule: Size,
  position: Size,
  before: Size,
  phrase: Size,
  after: Size,
) -> Bool {
  rule < grammar.rules.size
    and before < states.size
    and phrase < states.size
    and after < states.size
    and states.key_at(before).advance(grammar.rules[rule], position, states.key_at(phrase))
      is some(next)
    and states.key_at(after) == next.features
}

spec fn finishes<F: Features>(
  grammar: Grammar,
  states: Set<F>,
  context: F.Context,
  rule: Size,
  before: Size,
  after: Size,
) -> Bool {
  rule < grammar.rules.size
    and before < states.size
    and after < states.size
    and any head in states.key_at(before).finish(grammar.rules[rule], context) {
      states.key_at(after) == head.features
    }
}
