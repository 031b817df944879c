// A comparison that passes shows little if its random cases are all alike. So each also has a fixed
// run, which counts the kinds of case that came up.

// Runs the comparison for this many seeds, from 0.
pub fn count_kinds<Kind: Key + Copy + Owned, E>(
  seed_count: Int,
  compare: fn(u64) -> List<Kind> fails E,
) -> Map<Kind, Int> fails E {
  var counts = Map<Kind, Int>()
  for seed in 0..seed_count {
    for kind in compare(u64(seed)) { counts.increment(kind) }
  }

  counts
}
