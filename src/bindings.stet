// Features that have to agree, for finding the consistent readings.

part proofs/bindings

import ./chart { Features, NoContext, Priced }
import ./grammar { Rule, Symbol, Term }
import ./patterns { Pattern }

// A term for each of a rule's variables, or for each feature of a phrase. Those that have no value
// yet, but must get the same one, have the same variable. It's numbered by its first position.
pub type Bindings { pub readonly terms: List<Term> }
  claim has_variables_below(@terms, @terms.size)

pub Bindings is Features {
  fn begin(rule: Rule) -> Bindings {
    // Any values will do.
    claim result.terms.size == rule.variables.size
    claim every values: [Int] {
      allows(result.terms, values) == (values.size == rule.variables.size)
    }

    Bindings { terms: List.filled_by(rule.variables.size, variable => Term.variable(variable)) }
  }

  fn advance(self, rule: Rule, position: Size, phrase: Bindings) -> Priced<Bindings>? {
    spec is_for_rule = position < rule.body.size
      and has_variables_below(rule.body[position].terms, @terms.size)
      and phrase.terms.size == rule.body[position].terms.size

    claim if result is some(next) { next.cost == 0 and next.features.terms.size == @terms.size }

    // Values that suit both the earlier parts and this phrase are never ruled out.
    claim if is_for_rule {
      every values: [Int] {
        if allows(@terms, values) and suits(phrase.terms, rule.body[position], values) {
          result is some(next) and allows(next.features.terms, values)
        }
      }
    }

    // Any values that are left do suit them both, once the forgotten variables are put right.
    claim if is_for_rule and result is some(next) {
      every values: [Int] {
        if allows(next.features.terms, values) {
          any whole: [Int] {
            allows(@terms, whole)
              and suits(phrase.terms, rule.body[position], whole)
              and same_where_needed(rule, position + 1, whole, values)
          }
        }
      }
    }

    terms = try @take_in(rule.body[position], phrase)

    // Forgetting what's no longer needed lets readings that differ only in that share their items.
    kept = List.filled_by(@terms.size, variable => {
      if rule.still_needs(variable, position + 1) { some(terms[variable]) } else { none }
    })

    features = renumbered(kept)
    prove every values: [Int] {
      if allows(features.terms, values) {
        any whole: [Int] {
          allows(terms, whole) and same_where_needed(rule, position + 1, whole, values)
        }
      }
    } by {
      // Whatever the kept variables are given, the forgotten ones can be given values to match.
      can_extend(terms, kept, values)
      whole = extended(terms, kept, values)
      prove allows(terms, whole) and same_where_needed(rule, position + 1, whole, values)
    }

    Priced { cost: 0, features }
  }

  fn finish(self, rule: Rule, _context: NoContext) -> List<Priced<Bindings>> {
    claim result.size == 1
      and result[0].cost == 0
      and result[0].features.terms.size == rule.head.terms.size

    // The phrase can have just the features that its head gets from values that are still allowed.
    claim every features: [Int] {
      allows(result[0].features.terms, features) == any values: [Int] {
        allows(@terms, values) and features == filled(rule.head, values)
      }
    }

    head = rule.head.terms.map(term => some(@resolve(term)))
    offered = renumbered(head)
    prove every features: [Int] {
      if allows(offered.terms, features) {
        any values: [Int] {
          allows(@terms, values) and features == filled(rule.head, values)
        }
      }
    } by {
      can_extend(@terms, head, features)
    }

    [Priced { cost: 0, features: offered }]
  }

  fn needs(self, part: Symbol) -> Pattern { part.terms.map(term => @resolve(term).known()) }

  fn offers(self) -> Pattern { @terms.map(term => term.known()) }
}

// Returns the rule's variables once the phrase agrees with the part, or none if it can't.
fn Bindings.take_in(self, part: Symbol, phrase: Bindings) -> List<Term>? {
  require phrase.terms.size == part.terms.size

  claim if result is some(terms) { terms.size == @terms.size }
  claim every values: [Int] {
    (result is some(terms) and allows(terms, values))
      == (allows(@terms, values) and suits(phrase.terms, part, values))
  }

  wanted = part.terms.map(term => @resolve(term))
  given = phrase.terms.map(term => shifted(term, @terms.size))

  // They're unified in one list, so that a variable which gets a value gets it everywhere.
  var terms = copy @terms + wanted + given
  spec apart = terms
  can_agree = unify_pairs(edit terms, @terms.size, wanted.size)
  spec unified = terms
  prove every values: [Int] {
    if allows(@terms, values) and suits(phrase.terms, part, values) {
      can_agree and allows(unified[..@terms.size], values)
    }
  } by {
    suiting_values_fit(apart, @terms, part, phrase.terms, values)
  }

  if not can_agree { return none }

  terms.truncate(@terms.size)
  prove every values: [Int] {
    if allows(terms, values) { allows(@terms, values) and suits(phrase.terms, part, values) }
  } by {
    picked = terms.map(term => some(term))
    can_extend(unified, picked, values)
    whole = extended(unified, picked, values)
    fitting_values_suit(apart, @terms, part, phrase.terms, whole, values)
  }

  terms
}

// The terms end with two runs of this size. Makes them agree item by item, or returns false.
fn unify_pairs(edit terms: List<Term>, start: Size, size: Size) -> Bool {
  require terms.size == start + 2 * size

  claim terms.size == old terms.size
  claim every values: [Int] {
    (result and allows(terms, values))
      == (allows(old terms, values) and pairs_agree(values, start, size, size))
  }

  for done in 0..size {
    invariant every values: [Int] {
      allows(terms, values)
        == (allows(old terms, values) and pairs_agree(values, start, size, done))
    }

    if not unify(edit terms, start + done, start + size + done) { return false }
  }

  true
}

fn Bindings.resolve(self, term: Term) -> Term {
  if term is :variable(variable) { @terms[variable] } else { term }
}

// Keeps a phrase's variables apart from those of the rule that takes it in.
fn shifted(term: Term, offset: Size) -> Term {
  if term is :variable(variable) { :variable(variable + offset) } else { term }
}

// A term that's none becomes a variable of its own.
fn renumbered(terms: [Term?]) -> Bindings {
  // No value changes, and no two variables are joined or parted.
  claim result.terms.size == terms.size
  claim every at in 0..terms.size {
    if terms[at] is some(:value(value)) {
      result.terms[at] == :value(value)
    } else {
      result.terms[at] is :variable(_)
    }
  }

  claim every a in 0..terms.size {
    every b in 0..terms.size {
      (result.terms[a] == result.terms[b])
        == (a == b or (terms[a] is not none and terms[a] == terms[b]))
    }
  }

  Bindings {
    terms: List.filled_by(terms.size, at => match terms[at] {
      some(:value(value)) => Term.value(value)
      some(:variable(_)) => Term.variable(terms[..at].find(terms[at]) else at)
      none => Term.variable(at)
    }),
  }
}

// Makes two of the terms agree, or returns false if they can't.
fn unify(edit terms: List<Term>, a: Size, b: Size) -> Bool {
  require a < terms.size and b < terms.size

  // A term with no value agrees with anything.
  claim result
    == (old terms[a] is :variable(_)
      or old terms[b] is :variable(_)
      or old terms[a] == old terms[b])

  // It rules out every way of giving values in which the two differ, and no other.
  claim terms.size == old terms.size
  claim every values: [Int] {
    (result and allows(terms, values)) == (allows(old terms, values) and values[a] == values[b])
  }

  (from, to) = if terms[a] is :variable(_) { (terms[a], terms[b]) } else { (terms[b], terms[a]) }
  if from is :value(_) { return from == to }

  terms = terms.map(term => if term == from { to } else { term })
  true
}

// Whether there's a value for each term, which keeps the known ones and gives each variable just
// one.
pub spec fn allows(terms: [Term], values: [Int]) -> Bool {
  values.size == terms.size
    and (every i in 0..terms.size {
      if terms[i] is :value(known) { values[i] == known }
    })
    and every i in 0..terms.size {
      every j in 0..terms.size {
        if terms[i] == terms[j] { values[i] == values[j] }
      }
    }
}

// Whether a phrase can have the features that a part of a rule has under these values.
pub spec fn suits(phrase: [Term], part: Symbol, values: [Int]) -> Bool {
  allows(phrase, filled(part, values))
}

// A symbol's features, when its rule's variables have these values.
pub spec fn filled(symbol: Symbol, values: [Int]) -> [Int] {
  symbol.terms.map(term => value_of(term, values))
}

pub spec fn value_of(term: Term, values: [Int]) -> Int {
  match term {
    :value(value) => value
    :variable(variable) => values.get(variable) else 0
  }
}

pub spec fn has_variables_below(terms: [Term], limit: Int) -> Bool {
  every term in terms {
    if term is :variable(variable) { variable < limit }
  }
}

// Whether two choices of values give the same features to the head, and to each part from here on.
pub spec fn same_where_needed(rule: Rule, position: Int, a: [Int], b: [Int]) -> Bool {
  same_for(rule.head, a, b) and every at in 0..rule.body.size {
    if at >= position { same_for(rule.body[at], a, b) }
  }
}

pub spec fn same_for(symbol: Symbol, a: [Int], b: [Int]) -> Bool {
  every term in symbol.terms { value_of(term, a) == value_of(term, b) }
}
