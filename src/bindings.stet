// Features that have to agree, for finding the consistent readings.

import ./chart { Features, NoContext, Priced }
import ./grammar { Rule, Term }

// A term for each of a rule's variables, or for each feature of a phrase. Those that have no value
// yet, but must get the same one, have the same variable. It's numbered by its first position.
pub data Bindings { terms: List<Term> }

pub Bindings is Features {
  fn begin(rule: Rule) -> Bindings {
    Bindings { terms: List.filled_by(rule.variables.size, variable => Term.variable(variable)) }
  }

  fn advance(self, rule: Rule, position: Size, phrase: Bindings) -> Priced<Bindings>? {
    var terms = @terms + phrase.terms.map(term => shifted(term, @terms.size))
    for slot, wanted in rule.body[position].terms {
      terms.push(@resolve(wanted))
      upper = if wanted is :variable(variable) { variable } else { terms.size - 1 }
      if not unify(edit terms, upper, @terms.size + slot) { return none }
    }

    // Forgetting what's no longer needed lets readings that differ only in that share their items.
    kept = List.filled_by(@terms.size, variable => {
      if rule.still_needs(variable, position + 1) { some(terms[variable]) } else { none }
    })

    Priced { cost: 0, features: renumbered(kept) }
  }

  fn finish(self, rule: Rule, _context: NoContext) -> List<Priced<Bindings>> {
    [Priced { cost: 0, features: renumbered(rule.head.terms.map(term => some(@resolve(term)))) }]
  }
}

fn Bindings.resolve(self, term: Term) -> Term {
  if term is :variable(variable) { @terms[variable] } else { term }
}

// Keeps a phrase's variables apart from those of the rule that takes it in.
fn shifted(term: Term, offset: Size) -> Term {
  if term is :variable(variable) { :variable(variable + offset) } else { term }
}

// A term that's none becomes a variable of its own.
fn renumbered(terms: [Term?]) -> Bindings {
  Bindings {
    terms: List.filled_by(terms.size, at => match terms[at] {
      some(:value(value)) => Term.value(value)
      some(:variable(_)) => Term.variable(terms[..at].find(terms[at]) else at)
      none => Term.variable(at)
    }),
  }
}

// Makes two of the terms agree, or returns false if they can't.
fn unify(edit terms: List<Term>, a: Size, b: Size) -> Bool {
  require a < terms.size and b < terms.size

  // A term with no value agrees with anything.
  claim result
    == (old terms[a] is :variable(_)
      or old terms[b] is :variable(_)
      or old terms[a] == old terms[b])

  // It rules out every way of giving values in which the two differ, and no other.
  claim terms.size == old terms.size
  claim every values: [Int] {
    (result and allows(terms, values)) == (allows(old terms, values) and values[a] == values[b])
  }

  (from, to) = if terms[a] is :variable(_) { (terms[a], terms[b]) } else { (terms[b], terms[a]) }
  if from is :value(_) { return from == to }

  terms = terms.map(term => if term == from { to } else { term })
  true
}

// Whether there's a value for each term, which keeps the known ones and gives each variable just
// one.
spec fn allows(terms: [Term], values: [Int]) -> Bool {
  values.size == terms.size
    and (every i in 0..terms.size {
      if terms[i] is :value(known) { values[i] == known }
    })
    and every i in 0..terms.size {
      every j in 0..terms.size {
        if terms[i] == terms[j] { values[i] == values[j] }
      }
    }
}
