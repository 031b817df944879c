// Counts the trees in a chart, and takes out any one of them by its number. A chart of modest size
// can hold more trees than could ever be listed.

import graph { Graph }
import ./chart { Found, Way }

// One use of a rule in a tree, with the state of the phrase that it made. A tree is a list of
// these, in which the root is first and each one comes before its children.
pub data Use { rule: Size, start: Size, end: Size, state: Size, children: List<Size> = [] }

// A number of trees, or none if that's too large for an Int.
type Count = Int?

pub type Forest { items: List<Found>, sentences: List<Size>, counts: List<Count> }

pub fn Forest.new(take items: List<Found>, take sentences: List<Size>) -> Forest {
  var counts = List<Count>.filled(items.size, 0)
  for id in parts_first(items, sentences) {
    counts[id] = total(items[id].ways.map(way => count_way(counts, way)))
  }

  Forest { items, sentences, counts }
}

// Returns the sentences and the items that they're made from, each after its parts. No item is made
// from itself, since a grammar has no cycles.
pub fn parts_first(items: [Found], sentences: [Size]) -> List<u32> {
  made_from = Graph.of(items, (edit edges, found) => {
    for way in found.ways {
      match way {
        :begun => {}
        :advanced(partial, phrase) => edges.add_all([partial, phrase])
        :finished(partial) => edges.add(partial)
      }
    }
  })

  // allow(slow-guard): it looks at each sentence once, which the search does anyway.
  made_from.postorder(sentences.map(id => Int(id)))
}

pub fn Forest.count(self) -> Int? { total(@sentences.map(id => @counts[id])) }

// A phrase that's still to be taken out, with the number of the tree that's wanted among its own.
data Pending { item: Size, index: Int, parent: Size? }

// Returns none if there's no tree with this number.
pub fn Forest.tree(self, index: Int) -> List<Use>? {
  if index < 0 { return none }
  (root, root_index) = try locate(@sentences.map(id => @counts[id]), index)

  // This keeps its own stack, since a tree can be as deep as its sentence is long.
  var tree = List<Use>()
  var stack: List<Pending> = [Pending { item: @sentences[root], index: root_index, parent: none }]
  while stack.pop() is some(pending) {
    if pending.parent is some(parent) { tree[parent].children.push(tree.size) }
    rule = @unfold(pending.item, pending.index, tree.size, edit stack)
    phrase = @items[pending.item].item
    tree.push(Use { rule, start: phrase.start, end: phrase.end, state: phrase.state })
  }

  tree
}

// Pushes the parts of one of a phrase's trees, from last to first, and returns its rule.
fn Forest.unfold(self, phrase: Size, index: Int, parent: Size, edit stack: List<Pending>) -> Size {
  var id = phrase, rest = index
  loop {
    ways = @items[id].ways
    (chosen, within) = locate(ways.map(way => count_way(@counts, way)), rest)
      else panic("a tree's number is less than its item's count")

    match ways[chosen] {
      :finished(partial) => (id, rest) = (partial, within)
      :advanced(partial, part) => {
        (before, in_part) = split(within, @counts[part])
        stack.push(Pending { item: part, index: in_part, parent })
        (id, rest) = (partial, before)
      }
      :begun => {
        :partial(rule, _) = @items[id].item.kind else panic("only a rule is begun")
        return rule
      }
    }
  }
}

fn count_way(counts: [Count], way: Way) -> Count {
  claim match way {
    :begun => result == 1
    :advanced(partial, phrase) => if counts.get(partial) is some(a)
        and counts.get(phrase) is some(b)
        and amount(a) > 0
        and amount(b) > 0 {
      amount(result) == min(amount(a) * amount(b), too_many())
    }
    :finished(partial) => result == counts[partial]
  }

  match way {
    :begun => 1
    :advanced(partial, phrase) => (try counts[partial]).checked_mul(try counts[phrase])
    :finished(partial) => counts[partial]
  }
}

fn total(counts: [Count]) -> Count {
  claim if are_counts(counts) {
    amount(result) == min(counts.sum(count => amount(count)), too_many())
  }

  var sum = 0
  for count in counts { sum = try sum.checked_add(try count) }
  sum
}

// Numbers the trees of several choices one after another, and returns the choice that has this
// number, and the number within it.
fn locate(counts: [Count], index: Int) -> (Size, Int)? {
  // Each number below the total has a place, and no two have the same one.
  claim if are_counts(counts) and index >= 0 {
    if result is some((choice, within)) {
      choice < counts.size
        and 0 <= within < amount(counts[choice])
        and counts[..choice].sum(count => amount(count)) + within == index
    } else {
      index >= counts.sum(count => amount(count))
    }
  }

  var rest = index
  for choice, count in counts {
    size = count else return (choice, rest)
    if rest < size { return (choice, rest) }
    rest -= size
  }

  none
}

// Splits the number of a pair of trees into a number for each, given how many the second has.
fn split(index: Int, second_count: Count) -> (Int, Int) {
  // No two numbers give the same pair.
  claim if index >= 0 and amount(second_count) > 0 {
    result.0 * amount(second_count) + result.1 == index and 0 <= result.1 < amount(second_count)
  }

  if second_count is some(count) { (index / count, index % count) } else { (0, index) }
}

// Every count that's too large for an Int is taken to be the least such number.
spec fn amount(count: Count) -> Int {
  if count is some(known) { known } else { too_many() }
}

spec fn too_many() -> Int { Int.max_value() + 1 }

spec fn are_counts(counts: [Count]) -> Bool {
  every count in counts { amount(count) >= 0 }
}
