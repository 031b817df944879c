// The least that some votes cost, for each way to choose their variables' values.

part proofs/least_costs

import ./votes { Votes, penalty_of }

// There's a cell for each way to pick a listed value for each variable, or else any other value.
pub type LeastCosts { listed: List<List<Size>>, cells: List<Int> }
  claim @cells.size == cell_count(@listed, @listed.size)

pub fn LeastCosts.new(take listed: List<List<Size>>, first: Votes, cost: Int) -> LeastCosts {
  require listed.size == first.size()

  claim every values: [Size] { result.limit(values) >= cost + first.penalty(values) }

  cells = costs_of(listed, first, cost)
  LeastCosts { listed, cells }
}

pub fn LeastCosts.add(edit self, votes: Votes, cost: Int) {
  require @listed.size == votes.size()

  claim every values: [Size] {
    @limit(values) >= min((old self).limit(values), cost + votes.penalty(values))
  }

  for cell, its_cost in costs_of(@listed, votes, cost) {
    @cells[cell] = min(@cells[cell], its_cost)
  }
}

// Says whether each choice of values is sure to cost no more in some votes that were added than it
// does in these.
pub fn LeastCosts.can_replace(self, votes: Votes, cost: Int) -> Bool {
  require @listed.size == votes.size()

  claim if result {
    every values: [Size] { @limit(values) <= cost + votes.penalty(values) }
  }

  for variable, values in @listed {
    if not votes.tallies[variable].votes.all(value => values.has(value)) { return false }
  }

  for cell, its_cost in costs_of(@listed, votes, cost) {
    if its_cost < @cells[cell] { return false }
  }

  true
}

// Returns the most that the values of each cell can cost. It's exact unless there's a vote for a
// value that isn't listed.
fn costs_of(listed: [List<Size>], votes: Votes, cost: Int) -> List<Int> {
  claim result.size == cell_count(listed, listed.size)
  claim every values: [Size] {
    result[cell_of(listed, values, listed.size)]
      == cost + most_for(listed, votes, values, listed.size)
  }

  var costs: List<Int> = [cost]
  for variable, its_values in listed {
    invariant costs.size == cell_count(listed, variable)
    invariant every values: [Size] {
      costs[cell_of(listed, values, variable)] == cost + most_for(listed, votes, values, variable)
    }

    tally = votes.tallies[variable]
    costs = with_each(costs, its_values.map(value => tally.penalty(value)) + [tally.most_votes()])
  }

  costs
}

// Returns the costs with the first penalty added, then with the second, and so on.
fn with_each(costs: [Int], penalties: [Int]) -> List<Int> {
  claim result.size == penalties.size * costs.size
  claim every row in 0..penalties.size {
    every at in 0..costs.size { result[row * costs.size + at] == costs[at] + penalties[row] }
  }

  var sums = List<Int>()
  sums.reserve(penalties.size * costs.size)
  for penalty in penalties {
    for cost in costs { sums.push(cost + penalty) }
  }

  sums
}

// Some votes that were added cost no more than this, with these values.
pub spec fn LeastCosts.limit(self, values: [Size]) -> Int {
  @cells[cell_of(@listed, values, @listed.size)]
}

// These three take in just the first few variables.
spec fn cell_count(listed: [List<Size>], count: Int) -> Int {
  claim result >= 1

  its_values = listed.get(count - 1) else return 1
  (its_values.size + 1) * cell_count(listed, count - 1)
}

spec fn cell_of(listed: [List<Size>], values: [Size], count: Int) -> Int {
  claim 0 <= result < cell_count(listed, count)

  its_values = listed.get(count - 1) else return 0
  row = its_values.find(values.get(count - 1) else 0) else its_values.size
  row * cell_count(listed, count - 1) + cell_of(listed, values, count - 1)
}

spec fn most_for(listed: [List<Size>], votes: Votes, values: [Size], count: Int) -> Int {
  its_values = listed.get(count - 1) else return 0
  tally = votes.tallies.get(count - 1) else return most_for(listed, votes, values, count - 1)
  value = values.get(count - 1) else 0
  most_for(listed, votes, values, count - 1)
    + if its_values.has(value) { tally.penalty(value) } else { tally.most_votes() }
}
