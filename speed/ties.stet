// Several ways to say that the terms of a sum are alike, by writing a variable twice in an entry or
// on a rule's left side. They all break as many agreements as a rule that says it plainly.

import agreement { Grammar }
import random { Rng }
import ./samples

pub type Way =
  | plainly
  | by_entry
  | by_rule
  | from_the_right
  | passed_up
  | with_result
  | with_its_term
  | in_each_sum

// Returns the rules for a sum, and the entry of `plus`.
fn Way.texts(self) -> (Text, Text) {
  first = "E[*=?*] -> Num U[*=?*]\n"
  more = first + "E[*=?*] -> E[*=?*] Op[*1=?*, *2=?*2] Num U[*=?*2]\n"
  plus = "plus: Op[*1=?*, *2=?*]"
  match self {
    :plainly => (first + `E[*=?*] -> E[*=?*] "plus" Num U[*=?*]`, "")
    :by_entry => (more, plus)
    :by_rule => (more + `Op[*1=?*, *2=?*] -> "plus"`, "")
    :from_the_right => (first + "E[*=?*] -> Num U[*=?*] Op[*1=?*, *2=?*2] E[*=?*2]", plus)
    :passed_up => (more + "Op[*1=?*, *2=?*2] -> Sign[*1=?*, *2=?*2]", plus.replace("Op", "Sign"))
    :with_result => (
      first + "E[*=?*3] -> E[*=?*] Op[*1=?*, *2=?*2, *3=?*3] Num U[*=?*2]",
      "plus: Op[*1=?*, *2=?*, *3=?*]",
    )
    :with_its_term => (
      first
        + "E[*=?*] -> E[*=?*] Tail[*1=?*, *2=?*2]\n"
        + "Tail[*1=?*, *2=?*2] -> Op[*1=?*, *2=?*2] Num U[*=?*2]",
      plus,
    )
    :in_each_sum => (`E[*1=?*, *2=?*] -> Num U[*=?*] | E[*1=?*, *2=?*2] "plus" Num U[*=?*2]`, "")
  }
}

pub fn Way.grammar(self, has_unit_rules: Bool) -> Grammar {
  (rules, plus) = @texts()
  Grammar(
    samples.for_each_dimension("{rules}\n")
      + if has_unit_rules { samples.unit_rules() } else { "" },
    samples.for_each_dimension("<number>: Num\n{plus}\n")
      + if has_unit_rules { "" } else { samples.unit_entries() },
  )
}

// Its units are drawn from just two, or from up to all 18.
pub fn random_sum(edit rng: Rng, most_terms: Int) -> Text {
  used = rng.sample(samples.units, Size(rng.between(2, 18)))
  List.filled_by(rng.between(2, most_terms), _ => "2 {used[rng.below(used.size)].0}").join(" plus ")
}
