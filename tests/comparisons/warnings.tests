// Compares the warnings with the model.

import random
import ../helpers/worlds
import ../models/slip_model { Kind, Slip, slips_in }

table wording(kind: Kind) -> Str {
  :never_given   => "no entry or left side"
  :never_asked   => "no rule asks for it"
  :lone_variable => "written only once"
  :dead_end      => "can never be finished"
  :unreached     => "no chain of rules"
}

// Returns the grammar's slips, or none if it's refused.
fn compare(seed: u64) -> List<Slip>? {
  var rng = random.new(seed)
  plain = worlds.random_world(edit rng, variable_share: if seed % 2 == 0 { 0.8 } else { 0.1 })
  world = if seed % 3 == 0 { worlds.with_repeats(plain) } else { plain }
  grammar = try world.grammar()

  (warnings, slips) = (grammar.warnings(), slips_in(world))
  expect warnings.map(each => (each.part, each.line)) == slips.map(each => (each.part, each.line))
  for at, slip in slips {
    message = warnings[at].message
    expect message.contains(wording(slip.kind))
    expect slip.names.all(name => message.replace(",", "").words().has(name))
  }

  slips
}

test "any small grammar is warned of just its slips" (seed: u64) { _ = compare(seed) }

test "a fixed run of grammars is warned of just its slips, and has every kind of them" {
  set_time_limit(120s)
  loaded = List.filled_by(4000, seed => compare(u64(seed))).filter_map(slips => copy slips)
  expect loaded.count(slips => slips.is_empty()) >= 20
  for kind in Kind.all {
    expect loaded.count(slips => slips.any(slip => slip.kind == kind)) >= 20
  }
}
