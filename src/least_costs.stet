// The least that some votes cost, for each way to choose their variables' values.

import ./votes { Votes }

// There's a cell for each way to pick a listed value for each variable, or else any other value.
pub type LeastCosts { listed: List<List<Size>>, cells: List<Int> }

pub fn LeastCosts.new(take listed: List<List<Size>>, first: Votes, cost: Int) -> LeastCosts {
  cells = costs_of(listed, first, cost)
  LeastCosts { listed, cells }
}

pub fn LeastCosts.add(edit self, votes: Votes, cost: Int) {
  for cell, its_cost in costs_of(@listed, votes, cost) {
    @cells[cell] = min(@cells[cell], its_cost)
  }
}

// Says whether each choice of values is sure to cost no more in some votes that were added than it
// does in these.
pub fn LeastCosts.can_replace(self, votes: Votes, cost: Int) -> Bool {
  for variable, values in @listed {
    if not votes.tallies[variable].votes.all(value => values.has(value)) { return false }
  }

  for cell, its_cost in costs_of(@listed, votes, cost) {
    if its_cost < @cells[cell] { return false }
  }

  true
}

// Returns the most that the values of each cell can cost. It's exact unless there's a vote for a
// value that isn't listed.
fn costs_of(listed: [List<Size>], votes: Votes, cost: Int) -> List<Int> {
  var costs: List<Int> = [cost]
  for variable, values in listed {
    tally = votes.tallies[variable]
    size = costs.size
    for value in values {
      penalty = tally.penalty(value)
      for cell in 0..size { costs.push(costs[cell] + penalty) }
    }

    worst = tally.most_votes()
    for cell in 0..size { costs[cell] += worst }
  }

  costs
}
