// The items that the search has kept for one run of words, and the test for dropping another.

import ../chart { Priced }
import ./ballot { Ballot, total_penalty }
import ./least_costs { LeastCosts }
import ./tie { Tie }
import ./votes { Votes, cost_in }

pub type Rivals { groups: List<Group> = [] }

// Those that have the same ties. A long rule's words can vote in thousands of ways, of which no one
// can replace another, though a few together cover every choice of values. So a large group also
// knows the least that each choice costs.
type Group { ties: List<Tie>, kept: List<Priced<Votes>> = [], least: LeastCosts? = none }
  claim if @least is some(least) { is_reached(least, @kept) }

pub fn Rivals.new() -> Rivals { Rivals {} }

// An item is dropped if its rivals are always as good. `split_ties` asks for the search to start
// again, with ties of this item's size split into their cases.
pub type Verdict = keep | drop | split_ties

// A step with ties takes about this many times as long as one without.
const tie_slowness = 16

// Fewer than this are just checked one by one, as a word's entries usually are.
const few_rivals = 64

// Checking one rival takes about as long as checking this many cells.
const cells_per_rival = 64

// Drops the item if those that were kept earlier can replace it, and otherwise keeps it.
pub fn Rivals.judge(edit self, item: Ballot, cost: Int) -> Verdict {
  // The item that's dropped wouldn't have been cheaper, whatever values are chosen in the end.
  claim if result is :drop {
    every values: [Size] {
      any group in old @groups {
        has_as_cheap(
          group.kept,
          values,
          cost + item.penalty(values) - total_penalty(group.ties, values),
        )
      }
    }
  }

  // Its rivals are only ever items that were kept.
  claim every group in @groups {
    every rival in group.kept {
      (old self).has(group.ties, rival)
        or (result is not :drop
          and group.ties == item.ties
          and rival == Priced { cost, features: item.votes })
    }
  }

  for group in @groups {
    if group.can_replace(item.votes, cost - item.excess_of(group.ties)) { return :drop }
  }

  at = @groups.find_where(group => group.ties == item.ties) else @groups.size
  if at == @groups.size { @groups.push(Group { ties: item.ties }) }
  @groups[at].keep(item.votes, cost)

  // Ambiguous words can give ties in far more ways than those have cases.
  if not item.ties.is_empty() and item.case_count() <= tie_slowness * (@groups.size - 1) {
    :split_ties
  } else {
    :keep
  }
}

fn Group.can_replace(self, item: Votes, cost: Int) -> Bool {
  claim if result {
    every values: [Size] { has_as_cheap(@kept, values, cost + item.penalty(values)) }
  }

  (@least is some(least) and least.can_replace(item, cost))
    or @kept.any(rival => votes.can_replace(rival, item, cost))
}

fn Group.keep(edit self, item: Votes, cost: Int) {
  claim @ties == old @ties and @kept == old @kept + [Priced { cost, features: item }]

  @kept.push(Priced { cost, features: item })
  if edit @least is some(least) { least.add(item, cost) }

  // It's worked out again whenever the group has doubled, since there may be votes for new values.
  if @kept.size >= few_rivals and @kept.size.count_ones() == 1 { @least = least_costs_of(@kept) }
}

// Returns none if the cells would take longer to check than the rivals.
fn least_costs_of(kept: [Priced<Votes>]) -> LeastCosts? {
  claim if result is some(least) { is_reached(least, kept) }

  listed = List.filled_by(kept[0].features.size(), variable => {
    Set.of(kept.flat_map(rival => rival.features.tallies[variable].votes)).keys()
  })

  var cell_count = 1
  for values in listed { cell_count = cell_count.saturating_mul(values.size + 1) }
  if cell_count > cells_per_rival * kept.size { return none }

  var least = LeastCosts(listed, kept[0].features, kept[0].cost)
  for rival in kept[1..] { least.add(rival.features, rival.cost) }

  least
}

spec fn has_as_cheap(kept: [Priced<Votes>], values: [Size], limit: Int) -> Bool {
  any rival in kept { cost_in(rival, values) <= limit }
}

spec fn is_reached(least: LeastCosts, kept: [Priced<Votes>]) -> Bool {
  every values: [Size] { has_as_cheap(kept, values, least.limit(values)) }
}

spec fn Rivals.has(self, ties: List<Tie>, rival: Priced<Votes>) -> Bool {
  any group in @groups { group.ties == ties and group.kept.has(rival) }
}
