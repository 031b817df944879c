// All that the search for the fewest broken agreements knows about a rule or a phrase.
//
// A tally can't say that two features must end up the same, as they must if a head or an entry has
// one variable twice. So those features are kept as a tie, which has a case for each value that the
// variable could have. Ties stay apart unless they share a variable, since seven of them with five
// cases each would otherwise make 78,125.

import ./candidates { Candidates }
import ./chart { Features, Priced, Verdict }
import ./grammar { Rule, Symbol }
import ./rivals { Rivals }
import ./tally
import ./votes { Votes }

// Values cost what they do in whichever case suits them best. The cases all have votes for the same
// variables.
pub data Tie { cases: List<Priced<Votes>> }

// Values cost what they do in the votes and in each of the ties.
pub data Ballot { votes: Votes, ties: List<Tie> = [] }

// A phrase whose ties have no more than `most_split` cases in all becomes one phrase for each case.
pub data Context { candidates: Candidates, most_split: Int = 1 }

pub Ballot is Features {
  fn begin(rule: Rule) -> Ballot { Ballot { votes: votes.blank(rule.variables.size) } }

  fn advance(self, rule: Rule, position: Size, phrase: Ballot) -> Priced<Ballot>? {
    if @ties.is_empty() and phrase.ties.is_empty() {
      next = @votes.advance(rule, position, phrase.votes)
      return Priced { cost: next.cost, features: Ballot { votes: next.features } }
    }

    var next = copy self
    var cost = next.count(rule.body[position], phrase)
    for variable in 0..rule.variables.size {
      if not rule.still_needs(variable, position + 1) { cost += next.forget(variable) }
    }

    Priced { cost, features: next }
  }

  fn finish(self, rule: Rule, context: Context) -> List<Priced<Ballot>> {
    var gathered = copy self
    for slot, term in rule.head.terms {
      :variable(variable) = term else continue
      if rule.head.terms[..slot].has(term) { continue }

      values = context.candidates.values[rule.head.category][slot]
      if rule.head.terms[slot + 1..].has(term) and not values.is_empty() {
        gathered.ties.push(gathered.take_out(variable).settled(variable, values))
      } else if gathered.is_tied(variable) {
        gathered.ties.push(gathered.take_out(variable))
      }
    }

    var offered = Ballot { votes: gathered.votes.offer(rule.head) }, cost = 0
    for tie in gathered.ties { cost += offered.add(tie.offer(rule.head).pruned()) }
    if not offered.ties.is_empty() and offered.case_count() <= context.most_split {
      return offered.split(cost)
    }

    [Priced { cost, features: offered }]
  }

  fn judge(self, cost: Int, edit rivals: Rivals?) -> Verdict {
    if rivals is none { rivals = Rivals() }
    edit kept = rivals else panic("it was just made")
    kept.judge(self, cost)
  }
}

// Returns a limit on what any values can cost in the other ties beyond what they cost in its own.
pub fn Ballot.excess_of(self, others: [Tie]) -> Int {
  var excess = 0
  for at, tie in others {
    excess += tie.excess_over(@ties.get(at) else tie_of(votes.blank(@votes.size())))
  }

  excess
}

// Returns how many ways there are to pick a case of each tie, or the largest Int if there are more.
pub fn Ballot.case_count(self) -> Int {
  var count = 1
  for tie in @ties { count = count.saturating_mul(tie.cases.size) }
  count
}

// Returns a ballot with no ties for each of those ways.
fn Ballot.split(self, cost: Int) -> List<Priced<Ballot>> {
  var all = tie_of(@votes)
  for tie in @ties { all = all.joined(tie) }
  all.cases.map(case => Priced {
    cost: cost + case.cost,
    features: Ballot { votes: case.features },
  })
}

// Adds a phrase that's used as this part, and returns how many agreements that's sure to break.
pub fn Ballot.count(edit self, part: Symbol, phrase: Ballot) -> Int {
  var broken = @votes.count(part, phrase.votes)
  for tie in phrase.ties { broken += @add(tie.as_part(part, @votes.size())) }
  broken
}

// Returns what the tie's cheapest case costs, which is taken off all of them.
fn Ballot.add(edit self, take tie: Tie) -> Int {
  least = tie.cases.map(case => case.cost).min() else panic("a tie has a case")
  for edit case in tie.cases { case.cost -= least }
  match tie.variables() {
    [] => least
    [variable] => {
      best = tally.best_of(tie.cases.map(case => (case.cost, copy case.features.tallies[variable])))
      least + @votes.add(variable, best)
    }
    else => {
      @ties.push(tie)
      least
    }
  }
}

pub fn Ballot.is_tied(self, variable: Size) -> Bool { @ties.any(tie => tie.has(variable)) }

// Takes out the variable's votes and every tie that has it, as one tie.
fn Ballot.take_out(edit self, variable: Size) -> Tie {
  var own = votes.blank(@votes.size())
  swap(edit own.tallies[variable], edit @votes.tallies[variable])

  var all = tie_of(own)
  for tie in @ties {
    if not tie.has(variable) { continue }
    all = if all.cases.size == 1 { all.joined(tie) } else { all.joined(tie).pruned() }
  }

  @ties.retain(tie => not tie.has(variable))
  all
}

// Lets the variable have whichever value is best, and returns how many more agreements must break.
fn Ballot.forget(edit self, variable: Size) -> Int {
  if @is_tied(variable) { return @add(@take_out(variable).without(variable)) }
  @votes.tallies[variable] = tally.empty()
  0
}

// Returns values for the rule's variables that break the least.
pub fn Ballot.winners(take self, rule: Rule) -> List<Size?> {
  if @ties.is_empty() { return @votes.tallies.map(votes => votes.winner()) }

  // They're forgotten in the order that the search forgets them, which keeps the ties as small.
  order = indexes(rule.variables.size).sorted_by(variable => {
    indexes(rule.body.size + 1).count(position => rule.still_needs(variable, position))
  })

  var taken = List<Tie>()
  for variable in order {
    taken.push(@take_out(variable))
    _ = @add(taken[taken.size - 1].without(variable))
  }

  var chosen = List<Size?>.filled(order.size, none)
  for at, variable in reverse order {
    best = taken[at].cases.min_by(case => case.cost + case.features.penalty_for(chosen))
      else panic("a tie has a case")
    chosen[variable] = best.features.tallies[variable].winner()
  }

  chosen
}

fn tie_of(take votes: Votes) -> Tie { Tie { cases: [Priced { cost: 0, features: votes }] } }

fn Tie.has(self, variable: Size) -> Bool { not @cases[0].features.tallies[variable].is_empty() }

fn Tie.variables(self) -> List<Size> {
  indexes(@cases[0].features.size()).filter(variable => @has(variable))
}

// Returns a phrase's tie as one among the variables of the rule that uses it as this part.
fn Tie.as_part(self, part: Symbol, variable_count: Size) -> Tie {
  Tie {
    cases: @cases.map(case => {
      var counted = votes.blank(variable_count)
      cost = case.cost + counted.count(part, case.features)
      Priced { cost, features: counted }
    }),
  }
}

fn Tie.joined(self, other: Tie) -> Tie {
  var cases = List<Priced<Votes>>()
  for mine in @cases {
    for theirs in other.cases {
      var both = Priced { cost: mine.cost + theirs.cost, features: mine.features }
      for variable, votes in theirs.features.tallies {
        if not votes.is_empty() { both.cost += both.features.add(variable, votes) }
      }

      cases.push(both)
    }
  }

  Tie { cases }
}

fn Tie.without(take self, variable: Size) -> Tie {
  for edit case in @cases { case.features.tallies[variable] = tally.empty() }
  self
}

// Splits each case into one for each value that the variable could have.
fn Tie.settled(self, variable: Size, values: [Size]) -> Tie {
  Tie {
    cases: @cases.flat_map(case => values.map(value => {
      var settled = copy case
      settled.cost += settled.features.tallies[variable].penalty(value)
      settled.features.tallies[variable] = tally.single(value)
      settled
    })),
  }
}

// The head's own values are left out, since they're in the votes that the phrase offers.
fn Tie.offer(self, head: Symbol) -> Tie {
  var offered = Tie {
    cases: @cases.map(case => Priced { cost: case.cost, features: case.features.offer(head) }),
  }

  for slot, term in head.terms {
    if term is :value(_) { offered = offered.without(slot) }
  }

  offered
}

// Drops each case that a cheaper one can replace.
fn Tie.pruned(take self) -> Tie {
  @cases.sort_by(case => case.cost)
  var kept = List<Priced<Votes>>()
  for case in take @cases {
    if not kept.any(rival => rival.features.excess_over(case.features) <= case.cost - rival.cost) {
      kept.push(case)
    }
  }

  Tie { cases: kept }
}

// Returns a limit on what any values can cost here beyond what they cost in the other tie.
fn Tie.excess_over(self, other: Tie) -> Int {
  if self == other { return 0 }

  var most = 0
  for theirs in other.cases {
    least = @cases.map(mine => mine.cost + mine.features.excess_over(theirs.features)).min()
      else panic("a tie has a case")
    most = max(most, least - theirs.cost)
  }

  most
}

fn indexes(count: Size) -> List<Size> { List.filled_by(count, at => Size(at)) }
