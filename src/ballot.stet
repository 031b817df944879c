// All that the search for the fewest broken agreements knows about a rule or a phrase. Ties stay
// apart unless they share a variable, as seven with five cases each would otherwise make 78,125.

import ./candidates { Candidates }
import ./chart { Features, Priced, Verdict }
import ./grammar { Rule, Symbol }
import ./rivals { Rivals }
import ./tie { Tie }
import ./votes { Votes }

// Values cost what they do in the votes and in each of the ties.
pub data Ballot { votes: Votes, ties: List<Tie> = [] }

// A phrase whose ties have no more than `most_split` cases in all becomes one phrase for each case.
pub data Context { candidates: Candidates, most_split: Int = 1 }

pub Ballot is Features {
  fn begin(rule: Rule) -> Ballot { Ballot { votes: votes.blank(rule.variables.size) } }

  fn advance(self, rule: Rule, position: Size, phrase: Ballot) -> Priced<Ballot>? {
    if @ties.is_empty() and phrase.ties.is_empty() {
      next = @votes.advance(rule, position, phrase.votes)
      return Priced { cost: next.cost, features: Ballot { votes: next.features } }
    }

    var next = copy self
    var cost = next.count(rule.body[position], phrase)
    for variable in 0..rule.variables.size {
      if not rule.still_needs(variable, position + 1) { cost += next.forget(variable) }
    }

    Priced { cost, features: next }
  }

  fn finish(self, rule: Rule, context: Context) -> List<Priced<Ballot>> {
    var gathered = copy self
    for slot, term in rule.head.terms {
      :variable(variable) = term else continue
      if rule.head.terms[..slot].has(term) { continue }

      values = context.candidates.values[rule.head.category][slot]
      if rule.head.terms[slot + 1..].has(term) and not values.is_empty() {
        gathered.ties.push(gathered.take_out(variable).settled(variable, values))
      } else if gathered.is_tied(variable) {
        gathered.ties.push(gathered.take_out(variable))
      }
    }

    var offered = Ballot { votes: gathered.votes.offer(rule.head) }, cost = 0
    for tie in gathered.ties { cost += offered.add(tie.offer(rule.head).pruned()) }
    if not offered.ties.is_empty() and offered.case_count() <= context.most_split {
      return offered.split(cost)
    }

    [Priced { cost, features: offered }]
  }

  fn judge(self, cost: Int, edit rivals: Rivals?) -> Verdict {
    if rivals is none { rivals = Rivals() }
    edit kept = rivals else panic("it was just made")
    kept.judge(self, cost)
  }
}

// Returns a limit on what any values can cost in the other ties beyond what they cost in its own.
pub fn Ballot.excess_of(self, others: [Tie]) -> Int {
  var excess = 0
  for at, tie in others {
    excess += tie.excess_over(@ties.get(at) else Tie(votes.blank(@votes.size())))
  }

  excess
}

// Returns how many ways there are to pick a case of each tie, or the largest Int if there are more.
pub fn Ballot.case_count(self) -> Int {
  var count = 1
  for tie in @ties { count = count.saturating_mul(tie.cases.size) }
  count
}

// Returns a ballot with no ties for each of those ways.
fn Ballot.split(self, cost: Int) -> List<Priced<Ballot>> {
  var all = Tie(@votes)
  for tie in @ties { all = all.joined(tie) }
  all.cases.map(case => Priced {
    cost: cost + case.cost,
    features: Ballot { votes: case.features },
  })
}

// Adds a phrase that's used as this part, and returns how many agreements that's sure to break.
pub fn Ballot.count(edit self, part: Symbol, phrase: Ballot) -> Int {
  var broken = @votes.count(part, phrase.votes)
  for tie in phrase.ties { broken += @add(tie.as_part(part, @votes.size())) }
  broken
}

// Returns how many agreements the tie is sure to break.
fn Ballot.add(edit self, more: Tie) -> Int {
  (least, tie) = more.lowered()
  match indexes(tie.size()).filter(variable => tie.has(variable)) {
    [] => least
    [variable] => least + @votes.add(variable, tie.as_tally(variable))
    else => {
      @ties.push(tie)
      least
    }
  }
}

pub fn Ballot.is_tied(self, variable: Size) -> Bool { @ties.any(tie => tie.has(variable)) }

// Takes out the variable's votes and every tie that has it, as one tie.
fn Ballot.take_out(edit self, variable: Size) -> Tie {
  var own = votes.blank(@votes.size())
  _ = own.add(variable, @votes.tallies[variable])
  @votes = @votes.without(variable)

  var all = Tie(own)
  for tie in replace(edit @ties, []) {
    if not tie.has(variable) {
      @ties.push(tie)
    } else if all.cases.size == 1 {
      all = all.joined(tie)
    } else {
      all = all.joined(tie).pruned()
    }
  }

  all
}

// Lets the variable have whichever value is best, and returns how many more agreements must break.
fn Ballot.forget(edit self, variable: Size) -> Int { @add(@take_out(variable).without(variable)) }

// Returns values for the rule's variables that break the least.
pub fn Ballot.winners(take self, rule: Rule) -> List<Size?> {
  if @ties.is_empty() { return @votes.tallies.map(votes => votes.winner()) }

  // They're forgotten in the order that the search forgets them, which keeps the ties as small.
  order = indexes(rule.variables.size).sorted_by(variable => {
    indexes(rule.body.size + 1).count(position => rule.still_needs(variable, position))
  })

  var taken = List<Tie>()
  for variable in order {
    taken.push(@take_out(variable))
    _ = @add(taken[taken.size - 1].without(variable))
  }

  var chosen = List<Size?>.filled(order.size, none)
  for at, variable in reverse order {
    best = taken[at].cases.min_by(case => case.cost + case.features.penalty_for(chosen))
      else panic("a tie has a case")
    chosen[variable] = best.features.tallies[variable].winner()
  }

  chosen
}

fn indexes(count: Size) -> List<Size> { List.filled_by(count, at => Size(at)) }
