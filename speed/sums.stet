// Random sums of rates, such as "C7 to C2 to C9 plus C7 to C4 to C9", whose rates have to be alike.

import agreement { Grammar }
import random { Rng }
import ./samples

// Each rate is a list of `width` currencies.
pub data Sum { currency_count: Size, width: Size, rates: List<List<Text>> }

// Its currencies are drawn from just a few, or from up to ten.
pub fn random_sum(edit rng: Rng, width: Size) -> Sum {
  currency_count = Size(rng.between(100, 600))
  used = rng.sample(samples.currencies(currency_count), [2, 3, 5, 10][rng.below(4)])
  rates = List.filled_by(
    rng.between(2, 12),
    _ => List.filled_by(width, _ => copy used[rng.below(used.size)]),
  )

  Sum { currency_count, width, rates }
}

pub fn Sum.text(self) -> Text { @rates.map(rate => rate.join(" to ")).join(" plus ") }

// All of the currencies are on one `=` line.
pub fn Sum.grammar(self, has_currency_rules: Bool) -> Grammar {
  alike = @features("f", "x")
  parts = List.filled_by(@width, at => "Cur[is=?x{at}]").join(` "to" `)
  var rules = "Sum[{alike}] -> Rate[{alike}] | Sum[{alike}] \"plus\" Rate[{alike}]\n"
    + "Rate[{alike}] -> {parts}\n"
  var word_list = samples.currency_line(@currency_count)
  if has_currency_rules {
    rules.add(samples.currency_rules(@currency_count))
  } else {
    word_list.add(samples.currency_entries(@currency_count))
  }

  Grammar(rules, word_list)
}

fn Sum.features(self, name: Str, variable: Str) -> Text {
  List.filled_by(@width, at => "{name}{at}=?{variable}{at}").join(", ")
}

// Returns the first few corrections, in each of which all of the rates are the same. Each of its
// places gets a currency that's commonest there, unless the last rate is kept.
pub fn Sum.corrections(self, most: Size, keeps_last: Bool) -> List<Text> {
  if Set.of(@rates).size == 1 { return [] }

  var best: List<List<Text>> = [[]]
  for at in 0..@width {
    typed = @rates.map(rate => copy rate[at])
    votes = typed.map(name => typed.count(other => other == name))
    commonest =
      Set.of(typed).keys().filter(name => typed.count(other => other == name) == votes.max())
    choices = if keeps_last { copy typed.last_items(1) } else { commonest }
    best = best.flat_map(start => choices.map(next => start + [next]))
  }

  best.sort_by(rate => @rank(rate))
  best.first_items(most).map(rate => Sum { ..self, rates: List.filled(@rates.size, rate) }.text())
}

// A word that's left as typed comes first, and then the order of the line decides.
fn Sum.rank(self, rate: [Text]) -> List<Int> {
  line = samples.currencies(@currency_count)
  @rates.flat_map(typed => List.filled_by(@width, at => {
    if rate[at] == typed[at] { -1 } else { line.find(rate[at]) else panic("it's a currency") }
  }))
}

// Returns the positions of the last rate's words.
pub fn Sum.last_positions(self) -> List<Int> {
  List.filled_by(2 * @width - 1, at => 2 * @width * (@rates.size - 1) + at)
}
