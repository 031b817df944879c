// Finds the fewest swaps that make a sentence correct. One parse tries every form of every word, at
// a cost of 1 for each that wasn't typed. Each item then keeps just its first few choices of swaps,
// since the sentence's first few are made of those.

import ./blurred
import ./forest
import ./grammar { Grammar }
import ./forms { Form }

// The word at this position becomes the form that has this number among its own.
pub data Swap { position: Size, form: Size }

// Returns the first few choices of swaps, once each and in order. Each word is given as its entries
// and its forms.
pub fn fewest(
  grammar: Grammar,
  typed: [List<Size>],
  forms: [List<Form>],
  most: Size,
) -> List<List<Swap>> {
  claim result.size <= most

  if most == 0 { return [] }

  offers = new_entries(typed, forms)
  var entries = copy typed
  for (position, entry), _ in offers { entries[position].push(entry) }
  parsed = blurred.parse(grammar, entries, Set.of(offers.keys()))

  var choices = Choices { most }, by_item = List.filled(parsed.items.size, List<Size>())
  for id in forest.parts_first(parsed.items, parsed.sentences) {
    found = parsed.items[id]
    if found.cost == 0 {
      by_item[id] = [choices.id_of(:no_swaps)]
      continue
    }

    for way in found.ways {
      made = match way {
        :begun => {
          :partial(entry, _) = found.item.kind else panic("only a rule is begun")
          offers[(found.item.start, entry)].map(swap => choices.id_of(:one(swap)))
        }
        :advanced(partial, phrase) => choices.paired(by_item[partial], by_item[phrase])
        :finished(partial) => by_item[partial]
      }

      by_item[id] = choices.merged(by_item[id], made)
    }
  }

  var best = List<Size>()
  for id in parsed.sentences { best = choices.merged(best, by_item[id]) }
  best.map(id => choices.swaps_of(id))
}

// Returns the swaps that give a position each entry that it doesn't have as typed.
fn new_entries(typed: [List<Size>], forms: [List<Form>]) -> Map<(Size, Size), List<Swap>> {
  var offers = Map<(Size, Size), List<Swap>>()
  for position, its_forms in forms {
    for form, offered in its_forms {
      for entry in offered.entries {
        if typed[position].has(entry) { continue }
        offers.get_or_insert((position, entry), []).push(Swap { position, form })
      }
    }
  }

  offers
}

// Some swaps, from left to right. `both` has the numbers of two earlier choices, since copying
// their swaps would take time that grows with the square of a sentence's length.
type Choice = no_swaps | one(Swap) | both(Size, Size)

// Its methods take and return lists of choices by their numbers. A list is in order and has no
// repeats, and all of its choices have the same number of swaps.
type Choices { most: Size, all: Set<Choice> = Set() }

fn Choices.id_of(edit self, choice: Choice) -> Size {
  @all.add(choice)
  @all.position(choice) else panic("the choice was just added")
}

// Returns the first few ways to follow a choice for some words with one for the words after them.
fn Choices.paired(edit self, lefts: [Size], rights: [Size]) -> List<Size> {
  if @all.key_at(lefts[0]) is :no_swaps { return rights }
  if @all.key_at(rights[0]) is :no_swaps { return lefts }

  var pairs = List<Size>()
  for left in lefts {
    for right in rights {
      if pairs.size == @most { return pairs }
      pairs.push(@id_of(:both(left, right)))
    }
  }

  pairs
}

// Returns the first few of two lists. Several readings can need the same swaps, which count once.
fn Choices.merged(self, a: [Size], b: [Size]) -> List<Size> {
  var merged = List<Size>(), in_a = 0, in_b = 0
  while merged.size < @most and (in_a < a.size or in_b < b.size) {
    order: Order = if in_b == b.size {
      :before
    } else if in_a == a.size {
      :after
    } else {
      @compare(a[in_a], b[in_b])
    }

    merged.push(if order is :after { b[in_b] } else { a[in_a] })
    if order is not :after { in_a += 1 }
    if order is not :before { in_b += 1 }
  }

  merged
}

type Order = before | same | after

fn Choices.compare(self, a: Size, b: Size) -> Order {
  // Each stack has the next choice on top. The later one is opened first, since the other may be a
  // part of it, and a part that they share is skipped whole.
  var in_a: List<Size> = [a], in_b: List<Size> = [b]
  while in_a.last() is some(x) and in_b.last() is some(y) {
    if x == y {
      _ = in_a.pop()
      _ = in_b.pop()
      continue
    }

    match (@all.key_at(x), @all.key_at(y)) {
      (:one(mine), :one(other)) => return if comes_first(mine, other) { :before } else { :after }
      (:one(_), _) => @open(edit in_b)
      (_, :one(_)) => @open(edit in_a)
      else => if x > y { @open(edit in_a) } else { @open(edit in_b) }
    }
  }

  :same
}

// These are the first swaps in which two corrections differ. The one with the later position leaves
// the other's word as it was typed.
fn comes_first(a: Swap, b: Swap) -> Bool {
  a.position > b.position or (a.position == b.position and a.form < b.form)
}

// Takes the top choice off the stack, and puts on its two parts if it has any.
fn Choices.open(self, edit stack: List<Size>) {
  top = stack.pop() else panic("there's a choice to open")
  if @all.key_at(top) is :both(left, right) { stack.extend([right, left]) }
}

fn Choices.swaps_of(self, id: Size) -> List<Swap> {
  var swaps = List<Swap>(), stack: List<Size> = [id]
  while stack.last() is some(top) {
    if @all.key_at(top) is :one(swap) { swaps.push(swap) }
    @open(edit stack)
  }

  swaps
}
