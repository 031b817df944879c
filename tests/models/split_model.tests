// Says which of a last word's three splits should answer, by what the other models make of each.

import ../helpers/worlds { World }
import ./cost_model
import ./stuck_model

pub type Verdict = accepted | clashes(Int) | stuck_at(Int) | unknown

pub fn verdict(world: World, words: [Text]) -> Verdict {
  if words.any(word => world.entries_of(word).is_empty()) { return :unknown }
  if stuck_model.find_stuck(world, words) is some(stuck) { return :stuck_at(stuck.position) }
  fewest = cost_model.fewest_broken(world, words) else panic("the models disagree")
  if fewest == 0 { :accepted } else { :clashes(fewest) }
}

fn beats(a: Verdict, b: Verdict) -> Bool {
  match (a, b) {
    (_, :accepted) | (:unknown, _) => false
    (:accepted, _) | (_, :unknown) => true
    (:clashes(mine), :clashes(other)) => mine < other
    (:stuck_at(mine), :stuck_at(other)) => mine > other
    (:clashes(_), :stuck_at(_)) => true
    (:stuck_at(_), :clashes(_)) => false
  }
}

// Returns the position of the first that no other beats.
pub fn best(verdicts: [Verdict]) -> Size {
  verdicts.find_where(mine => not verdicts.any(other => beats(other, mine)))
    else panic("one of them is unbeaten")
}
