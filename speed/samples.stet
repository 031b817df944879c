// Grammars under which a short mistake could take a great deal of work.

pub const rate_rules = """
  Sum[from=?a, to=?b] -> Rate[from=?a, to=?b] | Sum[from=?a, to=?b] "plus" Rate[from=?a, to=?b]
  Rate[from=?a, to=?b] -> Cur[is=?a] "to" Cur[is=?b]
  """

// Returns C1, C2 and so on.
pub fn currencies(count: Size) -> List<Text> { List.filled_by(count, at => "C{at + 1}") }

pub fn currency_entries(count: Size) -> Text {
  currencies(count).map(name => "{name}: Cur[is={name}]\n").join("")
}

pub fn currency_line(count: Size) -> Text { "= {currencies(count).join(" ")}\n" }

// Gives each currency its value by a rule, in place of an entry.
pub fn currency_rules(count: Size) -> Text {
  currencies(count).map(name => "Cur[is={name}] -> \"{name}\"\n").join("")
}
