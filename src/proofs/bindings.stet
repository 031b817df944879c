// Lemmas for the claims in bindings.stet.

part of bindings

// Gives each term a value, when values have been chosen for some picked ones. A variable that
// wasn't picked could have any value, and gets 0.
spec fn extended(terms: [Term], picked: [Term?], chosen: [Int]) -> [Int] {
  terms.map(term => chosen_for(term, picked, chosen))
}

spec fn chosen_for(term: Term, picked: [Term?], chosen: [Int]) -> Int {
  if term is :value(value) { return value }
  if picked.find(some(term)) is some(at) { chosen.get(at) else 0 } else { 0 }
}

spec fn respects(picked: [Term?], chosen: [Int]) -> Bool {
  chosen.size == picked.size
    and (every i in 0..picked.size {
      if picked[i] is some(:value(known)) { chosen[i] == known }
    })
    and every i in 0..picked.size {
      every j in 0..picked.size {
        if picked[i] is not none and picked[i] == picked[j] { chosen[i] == chosen[j] }
      }
    }
}

spec fn are_ints(values: [Int]) -> Bool {
  every value in values { Int.min_value() <= value <= Int.max_value() }
}

// Whatever suits some of the terms can be extended to all of them.
proof fn can_extend(terms: [Term], picked: [Term?], chosen: [Int]) {
  require respects(picked, chosen), are_ints(chosen)

  claim allows(terms, extended(terms, picked, chosen))
  claim are_ints(extended(terms, picked, chosen))
  claim every at in 0..picked.size {
    if picked[at] is some(term) { chosen_for(term, picked, chosen) == chosen[at] }
  }
}

// A rule's variables, a part's features and a phrase's features, in one list but not yet unified.
spec fn is_laid_out(all: [Term], variables: [Term], part: Symbol, phrase: [Term]) -> Bool {
  n = variables.size
  m = phrase.size
  all.size == n + 2 * m
    and part.terms.size == m
    and has_variables_below(variables, n)
    and has_variables_below(part.terms, n)
    and (every i in 0..n { all[i] == variables[i] })
    and (every i in n..n + m {
      all[i] == if part.terms[i - n] is :variable(v) { variables[v] } else { part.terms[i - n] }
    })
    and every i in n + m..n + 2 * m {
      if phrase[i - n - m] is :variable(v) {
        all[i] is :variable(w) and w == v + n
      } else {
        all[i] == phrase[i - n - m]
      }
    }
}

spec fn laid_out(part: Symbol, values: [Int]) -> [Int] {
  opaque

  claim result.size == values.size + 2 * part.terms.size

  values + filled(part, values) + filled(part, values)
}

spec fn pairs_agree(values: [Int], n: Int, m: Int, count: Int) -> Bool {
  0 <= n
    and count <= m
    and values.size == n + 2 * m
    and every i in n..n + count { values[i] == values[i + m] }
}

proof fn suiting_values_fit(
  all: [Term],
  variables: [Term],
  part: Symbol,
  phrase: [Term],
  values: [Int],
) {
  require is_laid_out(all, variables, part, phrase),
    allows(variables, values),
    suits(phrase, part, values),
    are_ints(values)

  spec whole = laid_out(part, values)
  claim allows(all, whole) and are_ints(whole)
  claim every i in 0..values.size { whole[i] == values[i] }
  claim pairs_agree(whole, variables.size, phrase.size, phrase.size)
}

proof fn fitting_values_suit(
  all: [Term],
  variables: [Term],
  part: Symbol,
  phrase: [Term],
  whole: [Int],
  values: [Int],
) {
  require is_laid_out(all, variables, part, phrase),
    allows(all, whole),
    pairs_agree(whole, variables.size, phrase.size, phrase.size)
  require values == whole[..variables.size]

  claim allows(variables, values)
  claim suits(phrase, part, values)
}

pub proof fn allows_something(terms: [Term]) {
  claim any values: [Int] { allows(terms, values) }

  can_extend(terms, [], [])
}
