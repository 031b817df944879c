// A program that uses the package. It marks and corrects some Spanish homework, and then reads
// commands whose units have to suit each other.

import agreement { Grammar, Outcome, Reading }

const spanish_rules = """
  S -> NP[number=?n] V[number=?n]
  NP[number=?n] -> Det[number=?n, gender=?g] N[number=?n, gender=?g] Adjs[number=?n, gender=?g]
  NP[number=plural] -> NP "y" NP
  Adjs[number=?n, gender=?g] -> () | Adjs[number=?n, gender=?g] Adj[number=?n, gender=?g]
  """

const spanish_words = """
  el:  Det[number=singular, gender=masculine]
  la:  Det[number=singular, gender=feminine]
  los: Det[number=plural, gender=masculine]
  gato perro:   N[number=singular, gender=masculine]
  gatos perros: N[number=plural, gender=masculine]
  artista: N[number=singular]   # It can be of either gender.
  negros:  Adj[number=plural, gender=masculine]
  famoso:  Adj[number=singular, gender=masculine]
  famosa:  Adj[number=singular, gender=feminine]
  canta duerme:   V[number=singular]
  cantan duermen: V[number=plural]

  = el la los
  = gato gatos
  = perro perros
  = famoso famosa
  = canta cantan
  = duerme duermen
  """

const command_rules = """
  Command -> "convert" Number Unit[measures=?m] "to" Unit[measures=?m]
  """

const command_words = """
  <number>: Number
  km miles: Unit[measures=length]
  kg: Unit[measures=mass]
  ml: Unit[measures=volume]
  ounces: Unit[measures=mass] | Unit[measures=volume]
  """

fn verdict(outcome: Outcome) -> Text {
  match outcome {
    :accepted(_) => "correct"
    :mistake(mistake) => "{mistake}"
    :no_parse(stuck) =>
      "word {stuck.position + 1} doesn't fit (expected: {stuck.expected.join(", ")})"
    :unknown_words(unknown) => "not in the word list: {unknown.map(word => word.text).join(", ")}"
  }
}

// Reads a command's meaning from its tree. The root's children are the five parts of its rule.
fn describe(command: Reading) -> Text {
  root = command.root()
  parts = root.children.map(id => command.text_of(command.nodes[id]))
  "{parts[1]} {parts[2]} -> {parts[4]}, as {root.variables["m"]}"
}

fn main() {
  spanish = Grammar(spanish_rules, spanish_words)
  for sentence in [
    "La artista famosa canta.",
    "El artista famosa canta.",
    "Los gato negros duermen.",
    "El gato y el perro duerme.",
    "El duerme gato.",
    "El pez duerme.",
  ] {
    Console.print("{sentence}\n  {verdict(spanish.parse(sentence))}")
    for correction in spanish.correct(sentence, 3) { Console.print("  try: {correction.text}") }
  }

  commands = Grammar(command_rules, command_words)
  for line in ["convert 8 ounces to ml", "convert 2.5 km to kg"] {
    outcome = commands.parse(line)
    answer = if outcome is :accepted(readings) {
      describe(readings.first())
    } else {
      verdict(outcome)
    }

    Console.print("{line}\n  {answer}")
  }
}
