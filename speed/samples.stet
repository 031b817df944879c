// Grammars under which a short mistake could take a great deal of work.

pub const rate_rules = """
  Sum[from=?a, to=?b] -> Rate[from=?a, to=?b] | Sum[from=?a, to=?b] "plus" Rate[from=?a, to=?b]
  Rate[from=?a, to=?b] -> Cur[is=?a] "to" Cur[is=?b]
  """

// Returns C1, C2 and so on.
pub fn currencies(count: Size) -> List<Text> { List.filled_by(count, at => "C{at + 1}") }

pub fn currency_entries(count: Size) -> Text {
  currencies(count).map(name => "{name}: Cur[is={name}]\n").join("")
}

pub fn currency_line(count: Size) -> Text { "= {currencies(count).join(" ")}\n" }

// Gives each currency its value by a rule, in place of an entry.
pub fn currency_rules(count: Size) -> Text {
  currencies(count).map(name => "Cur[is={name}] -> \"{name}\"\n").join("")
}

// Here the entry of `plus` says that its two sides are alike.
pub const tied_rate_rules = """
  Sum[from=?a, to=?b] -> Rate[from=?a, to=?b]
    | Sum[from=?a, to=?b] Op[f1=?a, t1=?b, f2=?c, t2=?d] Rate[from=?c, to=?d]
  Rate[from=?a, to=?b] -> Cur[is=?a] "to" Cur[is=?b]
  """

pub const tied_rate_plus = "plus: Op[f1=?a, t1=?b, f2=?a, t2=?b]"

const dimensions: List<Text> = ["l", "m", "t", "i", "k", "n", "j"]

// Each has a power of each dimension.
pub const units: List<(Text, List<Int>)> = [
  ("m", [1, 0, 0, 0, 0, 0, 0]),
  ("kg", [0, 1, 0, 0, 0, 0, 0]),
  ("s", [0, 0, 1, 0, 0, 0, 0]),
  ("A", [0, 0, 0, 1, 0, 0, 0]),
  ("K", [0, 0, 0, 0, 1, 0, 0]),
  ("mol", [0, 0, 0, 0, 0, 1, 0]),
  ("cd", [0, 0, 0, 0, 0, 0, 1]),
  ("N", [1, 1, -2, 0, 0, 0, 0]),
  ("J", [2, 1, -2, 0, 0, 0, 0]),
  ("W", [2, 1, -3, 0, 0, 0, 0]),
  ("V", [2, 1, -3, -1, 0, 0, 0]),
  ("F", [-2, -1, 4, 2, 0, 0, 0]),
  ("ohm", [2, 1, -3, -2, 0, 0, 0]),
  ("S", [-2, -1, 3, 2, 0, 0, 0]),
  ("lx", [-2, 0, 0, 0, 0, 0, 1]),
  ("L", [3, 0, 0, 0, 0, 0, 0]),
  ("J/K", [2, 1, -2, 0, -1, 0, 0]),
  ("J/mol", [2, 1, -2, 0, 0, -1, 0]),
]

fn unit_symbol(powers: [Int]) -> Text {
  "U[{List.filled_by(powers.size, at => "{dimensions[at]}={powers[at]}").join(", ")}]"
}

pub fn unit_entries() -> Text {
  units.map(((name, powers)) => "{name}: {unit_symbol(powers)}\n").join("")
}

pub fn unit_rules() -> Text {
  units.map(((name, powers)) => "{unit_symbol(powers)} -> \"{name}\"\n").join("")
}

// Writes each feature with a `*` once for each dimension, so `*1=?*` is `l1=?l, m1=?m` and so on.
pub fn for_each_dimension(text: Str) -> Text {
  var written = "", rest = text
  while rest.cut('*') is (before, some(after)) {
    end = after.find_in(feature_ends) else panic("a symbol has a closing bracket")
    written.add(before + dimensions.map(name => name + after[..end].replace("*", name)).join(", "))
    rest = after[end..]
  }

  written + rest
}

const feature_ends = ascii_set(",]")

// It has a rule for each number of adjectives, from none to five.
pub fn german_rules() -> Text {
  alike = "[c=?c, g=?g, n=?n, d=?d]"
  noun_phrases = List.filled_by(6, count => {
    "NP[c=?c, n=?n] -> Det{alike} {"Adj{alike} ".repeat(count)}N[c=?c, g=?g, n=?n]\n"
  })

  "S -> NP[c=nom, n=?n] V[n=?n] NP[c=acc] | S P[c=?c] NP[c=?c]\n" + noun_phrases.join("")
}

pub fn german_words() -> Text {
  var listed = "sieht: V[n=sg]\nsehen: V[n=pl]\nmit: P[c=dat]\nohne: P[c=acc]\n"
    + declined("Det[d=weak,", "der den dem des die die der der das das dem des die die den der")
    + declined(
      "N[",
      "Hund Hund Hund Hundes Katze Katze Katze Katze Haus Haus Haus Hauses Hunde Hunde Hunden Hunde",
      plural_genders: "m",
    )
  for stem in ["schön", "neu", "klein", "alt", "rot"] {
    for (declension, endings) in [
      ("weak", "-e -en -en -en -e -e -en -en -e -e -en -en -en -en -en -en"),
      ("mixed", "-er -en -en -en -e -e -en -en -es -es -en -en -en -en -en -en"),
      ("strong", "-er -en -em -en -e -e -er -er -es -es -em -en -e -e -en -er"),
    ] {
      listed.add(declined("Adj[d={declension},", endings.replace("-", stem)))
    }
  }

  listed
}

// Lists a form for each of the four cases, in each gender of the singular and then in the plural.
fn declined(symbol_start: Str, forms: Str, plural_genders: Str = "mfn") -> Text {
  var listed = ""
  for at, form in forms.words().list() {
    case = ["nom", "acc", "dat", "gen"][at % 4]
    (genders, number) = [("m", "sg"), ("f", "sg"), ("n", "sg"), (plural_genders, "pl")][at / 4]
    for gender in genders.chars {
      listed.add("{form}: {symbol_start} c={case}, g={gender}, n={number}]\n")
    }
  }

  listed
}
