// Returns the tally of these votes, and how many of them lose.
fn poll(votes: [Size]) -> (Tally, Int) {
  var tally = empty(), broken = 0
  for vote in votes {
    (next, cost) = tally.joined(single(vote))
    tally = next
    broken += cost
  }

  (tally, broken)
}

test "the majority wins, whoever votes first" {
  (tally, broken) = poll(each([7, 2, 2], [2, 7, 2], [2, 2, 7]))
  expect tally.winner() == 2 and broken == 1
  expect [2, 7, 9].map(value => tally.penalty(Size(value))) == [0, 1, 2]
}

test "a draw is passed up for the rest of the sentence to settle" {
  offered = poll([1, 1, 2, 2, 3]).0.passed_up()
  expect offered.joined(single(each(1, 2))).1 == 0
  expect offered.joined(single(each(3, 4))).1 == 1
}

test "a part with no vote agrees with anything" {
  expect empty().winner() is none
  expect single(4).joined(empty()) == (single(4), 0)
}

test "a tally has no excess over one that's at least as strict" {
  expect empty().excess_over(single(1)) == 0 and single(1).excess_over(single(1)) == 0
  expect single(1).excess_over(each(empty(), single(2))) == 1
}

type Vote = Size where it <= 3

test "in the best of several tallies, a value costs the least that it does in any" (
  first: List<Vote>,
  others: List<(Vote, List<Vote>)>,
) {
  choices = ([(Vote(0), first)] + others).map(((cost, votes)) => {
    (Int(cost), poll(votes.map(vote => Size(vote))).0)
  })

  for value in 0..5 {
    expect best_of(choices).penalty(value)
      == choices.map(((cost, tally)) => cost + tally.penalty(value)).min()
  }
}
