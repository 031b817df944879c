// The items that the search has kept for one run of words, and the test for dropping another.

import ./ballot { Ballot, Tie }
import ./chart { Priced, Verdict }
import ./votes { Votes }

pub type Rivals { groups: List<Group> = [] }

// Those that have the same ties.
type Group { ties: List<Tie>, kept: List<Priced<Votes>> = [] }

pub fn Rivals.new() -> Rivals { Rivals {} }

// A step with ties takes about this many times as long as one without.
const tie_slowness = 16

// Drops the item if those that were kept earlier can replace it, and otherwise keeps it.
pub fn Rivals.judge(edit self, item: Ballot, cost: Int) -> Verdict {
  for group in @groups {
    if group.can_replace(item.votes, cost - item.excess_of(group.ties)) { return :drop }
  }

  at = @groups.find_where(group => group.ties == item.ties) else @groups.size
  if at == @groups.size { @groups.push(Group { ties: item.ties }) }
  @groups[at].kept.push(Priced { cost, features: item.votes })

  // Ambiguous words can give ties in far more ways than those have cases.
  if not item.ties.is_empty() and item.case_count() <= tie_slowness * (@groups.size - 1) {
    :give_up
  } else {
    :keep
  }
}

fn Group.can_replace(self, votes: Votes, cost: Int) -> Bool {
  @kept.any(rival => rival.cost + rival.features.excess_over(votes) <= cost)
}
