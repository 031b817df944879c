import ./tally

type Value = Size where it <= 2

// Three parts vote on each of two variables.
data Poll { cost: Value, first: [Value; 3], second: [Value; 3] }

fn Poll.votes(self) -> Votes {
  var counted = votes.blank(2)
  for value in @first { _ = counted.add(0, tally.single(value)) }
  for value in @second { _ = counted.add(1, tally.single(value)) }
  counted
}

fn Poll.cost_of(self, a: Size, b: Size) -> Int { @cost + @votes().penalty_for([a, b]) }

fn is_covered(poll: Poll, rivals: [Poll]) -> Bool {
  [0, 1, 2, 3].all(a => [0, 1, 2, 3].all(b => {
    rivals.any(rival => rival.cost_of(Size(a), Size(b)) <= poll.cost_of(Size(a), Size(b)))
  }))
}

fn least_of(listed: List<Size>, rivals: [Poll]) -> LeastCosts {
  var least = LeastCosts([listed, listed], rivals[0].votes(), rivals[0].cost)
  for rival in rivals[1..] { least.add(rival.votes(), rival.cost) }
  least
}

test "votes are replaced just if no values are cheapest in them" (poll: Poll, rivals: List<Poll>) {
  if rivals.is_empty() { return }
  expect least_of([0, 1, 2], rivals).can_replace(poll.votes(), poll.cost)
    == is_covered(poll, rivals)
  if least_of([2, 0], rivals).can_replace(poll.votes(), poll.cost) {
    expect is_covered(poll, rivals)
  }
}

test "two rivals can replace votes that neither could alone" {
  mixed = Poll { cost: 2, first: [0, 0, 1], second: [2, 2, 2] }
  rivals = [0, 1].map(value => Poll { ..mixed, cost: 1, first: [Value(value); 3] })
  expect least_of([0, 1, 2], rivals).can_replace(mixed.votes(), mixed.cost)
  expect rivals.all(rival => not is_covered(mixed, [rival]))
}
