// The votes for one variable's value. Each part that shares the variable votes for the values that
// suit it best, and an agreement is broken for each part that didn't vote for the value chosen.

// A value is listed once for each vote. They're kept sorted, so that equal tallies compare equal.
pub type Tally { pub readonly votes: List<Size> = [] }

pub fn empty() -> Tally {
  claim every value: Size { result.penalty(value) == 0 }

  Tally {}
}

pub fn single(value: Size) -> Tally {
  claim every other: Size {
    result.penalty(other) == if other == value { 0 } else { 1 }
  }

  Tally { votes: [value] }
}

// Returns a tally in which each value costs the least that it does in any of these. Each has a cost
// of its own, and the least of those has to be 0.
pub fn best_of(choices: [(Int, Tally)]) -> Tally {
  require choices.map(choice => choice.0).min() == 0

  claim every value: Size {
    (every choice in choices { result.penalty(value) <= choice.0 + choice.1.penalty(value) })
      and any choice in choices { result.penalty(value) == choice.0 + choice.1.penalty(value) }
  }

  // A value gets a vote for each agreement fewer that it breaks than a value with none.
  unvoted = choices.map(choice => choice.0 + choice.1.most_votes()).min() else panic("it has one")
  var votes = List<Size>()
  for at, choice in choices {
    invariant every value: Size { is_earned(choices, unvoted, value, votes.count_of(value)) }
    invariant every value: Size {
      every done in choices[..at] {
        votes.count_of(value) >= unvoted - done.0 - done.1.penalty(value)
      }
    }

    spec before = votes
    for index, value in choice.1.votes {
      invariant every other: Size { is_earned(choices, unvoted, other, votes.count_of(other)) }
      invariant every other: Size { votes.count_of(other) >= before.count_of(other) }
      invariant every other in choice.1.votes[..index] {
        votes.count_of(other) >= unvoted - choice.0 - choice.1.penalty(other)
      }

      missing = unvoted - choice.0 - choice.1.penalty(value) - votes.count(vote => vote == value)
      if missing > 0 { votes.grow_by(missing, value) }
    }
  }

  spec unsorted = votes
  best = Tally { votes: votes.sorted() }
  prove every value: Size { best.votes_for(value) == unsorted.count_of(value) }
  prove best.most_votes() <= unvoted
  prove every choice in choices {
    if choice.0 == 0 and choice.1.winner() is some(value) { best.votes_for(value) >= unvoted }
  }

  prove best.most_votes() == unvoted
  best
}

spec fn is_earned(choices: [(Int, Tally)], unvoted: Int, value: Size, count: Int) -> Bool {
  any choice in choices { count == unvoted - choice.0 - choice.1.penalty(value) } or count == 0
}

pub fn Tally.is_empty(self) -> Bool { @votes.is_empty() }

// How many more agreements this value breaks than the best one does.
pub fn Tally.penalty(self, value: Size) -> Int {
  claim result >= 0

  @most_votes() - @votes_for(value)
}

// Returns the tally of both sets of parts, and how many agreements must break between them.
pub fn Tally.joined(self, other: Tally) -> (Tally, Int) {
  // Whichever value is chosen in the end, it's charged for just what it breaks on each side.
  claim every value: Size {
    result.1 + result.0.penalty(value) == @penalty(value) + other.penalty(value)
  }

  claim result.1 >= 0

  both = Tally { votes: (@votes + other.votes).sorted() }
  (both, @most_votes() + other.most_votes() - both.most_votes())
}

// Returns what a phrase passes up, which is one vote for each of its best values. Any other value
// costs just one more, since it only has to break the phrase's link to its parent.
pub fn Tally.passed_up(self) -> Tally {
  claim every value: Size { result.penalty(value) == min(@penalty(value), 1) }

  var best = List<Size>()
  for at, value in @votes {
    invariant every other: Size {
      best.count(vote => vote == other)
        == if @votes[..at].has(other) and @penalty(other) == 0 { 1 } else { 0 }
    }

    if @penalty(value) == 0 { best.push_unique(value) }
  }

  offered = Tally { votes: best }
  prove if @winner() is some(value) { offered.votes_for(value) == 1 }
  prove offered.most_votes() == min(@most_votes(), 1)
  offered
}

// Returns one of the best values, or none if there are no votes.
pub fn Tally.winner(self) -> Size? {
  claim if result is some(value) { @penalty(value) == 0 } else { @votes.is_empty() }
  claim never panics
  claim terminates

  @votes.first_where(value => @penalty(value) == 0)
}

// Returns the most that any value can cost here beyond what it costs in the other tally.
pub fn Tally.excess_over(self, other: Tally) -> Int {
  claim every value: Size { @penalty(value) <= other.penalty(value) + result }

  var lead = 0
  for value in other.votes { lead = max(lead, other.votes_for(value) - @votes_for(value)) }
  @most_votes() - other.most_votes() + lead
}

fn Tally.votes_for(self, value: Size) -> Int { @votes.count(vote => vote == value) }

pub fn Tally.most_votes(self) -> Int {
  claim every value: Size { @votes_for(value) <= result }
  claim if @votes.is_empty() {
    result == 0
  } else {
    any value in @votes { @votes_for(value) == result }
  }

  var most = 0
  for value in @votes { most = max(most, @votes_for(value)) }
  most
}
