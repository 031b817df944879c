// Compares the warnings with the model.

import random
import ../helpers/fixed_run { count_kinds }
import ../helpers/worlds
import ../models/slip_model { Kind, slips_in }

table wording(kind: Kind) -> Str {
  :never_given   => "no entry or left side"
  :never_asked   => "no rule asks for it"
  :lone_variable => "written only once"
  :dead_end      => "can never be finished"
  :unreached     => "no chain of rules"
}

// A kind counts once for each grammar that has it.
type Seen = no_slip | slip(Kind)

fn compare(seed: u64) -> List<Seen> {
  var rng = random.new(seed)
  plain = worlds.random_world(edit rng, variable_share: if seed % 2 == 0 { 0.8 } else { 0.1 })
  world = if seed % 3 == 0 { worlds.with_repeats(plain) } else { plain }
  grammar = world.grammar() else return []

  (warnings, slips) = (grammar.warnings(), slips_in(world))
  expect warnings.map(each => (each.part, each.line)) == slips.map(each => (each.part, each.line))
  for at, slip in slips {
    message = warnings[at].message
    expect message.contains(wording(slip.kind))
    expect slip.names.all(name => message.replace(",", "").words().has(name))
  }

  if slips.is_empty() { return [:no_slip] }
  Set.of(slips.map(slip => Seen.slip(slip.kind))).keys()
}

test "any small grammar is warned of just its slips" (seed: u64) { _ = compare(seed) }

test "a fixed run of grammars is warned of just its slips, and has every kind of them" {
  set_time_limit(120s)
  seen = count_kinds(4000, compare)
  expect seen[:no_slip] >= 20 and Kind.all.all(kind => seen[:slip(kind)] >= 20)
}
