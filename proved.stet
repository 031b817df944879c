// What the parser's steps do when they're taken one after another. Nothing calls this, and it's
// here to be proved.

import ./src/bindings { Bindings, allows, filled, has_variables_below, same_where_needed, suits }
import ./src/chart { Features, NoContext }
import ./src/grammar { Rule }

// Makes a phrase from one phrase for each of a rule's parts, by the calls that the chart makes.
pub fn apply(rule: Rule, parts: [Bindings]) -> Bindings? {
  proved require are_for_rule(rule, parts)

  // The rule applies just if its variables can each have one value that suits all of the parts.
  claim (result is not none)
    == any values: [Int] { suit_first_parts(rule, parts, parts.size, values) }

  // The phrase can then have just the features that such values give its head.
  claim if result is some(phrase) {
    every features: [Int] {
      allows(phrase.terms, features) == any values: [Int] {
        suit_first_parts(rule, parts, parts.size, values) and features == filled(rule.head, values)
      }
    }
  }

  var known = Bindings.begin(rule)
  for position, part in parts {
    invariant every values: [Int] {
      if suit_first_parts(rule, parts, position, values) { allows(known.terms, values) }
    }

    invariant every values: [Int] {
      if allows(known.terms, values) { can_be_put_right(rule, parts, position, values) }
    }

    next = (try known.advance(rule, position, part)).features
    prove every values: [Int] {
      if allows(next.terms, values) { can_be_put_right(rule, parts, position + 1, values) }
    } by {
      prove every middle: [Int] {
        if allows(known.terms, middle)
            and suits(part.terms, rule.body[position], middle)
            and same_where_needed(rule, position + 1, middle, values) {
          can_be_put_right(rule, parts, position + 1, values)
        }
      } by {
        one_more_part(rule, parts, position, middle, values)
      }
    }

    known = next
  }

  proof bindings.allows_something(known.terms)
  known.finish(rule, NoContext {})[0].features
}

// Whether there's one value for each of the rule's variables, and they suit this many of its parts.
spec fn suit_first_parts(rule: Rule, parts: [Bindings], count: Int, values: [Int]) -> Bool {
  values.size == rule.variables.size
    and count <= parts.size
    and count <= rule.body.size
    and every at in 0..count { suits(parts[at].terms, rule.body[at], values) }
}

// Whether each part has the features of its symbol, and the symbols have only the rule's variables.
spec fn are_for_rule(rule: Rule, parts: [Bindings]) -> Bool {
  parts.size == rule.body.size and every at, symbol in rule.body {
    parts[at].terms.size == symbol.terms.size
      and has_variables_below(symbol.terms, rule.variables.size)
  }
}

// Whether changing only the forgotten variables can make the values suit this many parts.
spec fn can_be_put_right(rule: Rule, parts: [Bindings], count: Int, values: [Int]) -> Bool {
  any whole: [Int] {
    suit_first_parts(rule, parts, count, whole) and same_where_needed(rule, count, whole, values)
  }
}

proof fn one_more_part(
  rule: Rule,
  parts: [Bindings],
  position: Size,
  middle: [Int],
  values: [Int],
) {
  require position < parts.size,
    parts.size == rule.body.size,
    can_be_put_right(rule, parts, position, middle)
  require suits(parts[position].terms, rule.body[position], middle),
    same_where_needed(rule, position + 1, middle, values)

  claim can_be_put_right(rule, parts, position + 1, values)
}
