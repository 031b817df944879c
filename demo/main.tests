import system { FakeLog, FakeStdout }

const expected = """
  La artista famosa canta.
    correct
  El artista famosa canta.
    "El" has gender=masculine, but "famosa" has gender=feminine
    try: El artista famoso canta.
    try: La artista famosa canta.
  Los gato negros duermen.
    "Los" has number=plural, but "gato" has number=singular
    try: Los gatos negros duermen.
  El gato y el perro duerme.
    "El gato y el perro" has number=plural, but "duerme" has number=singular
    try: El gato y el perro duermen.
  El duerme gato.
    word 2 doesn't fit (expected: N)
  El pez duerme.
    not in the word list: pez
  convert 8 ounces to ml
    8 ounces -> ml, as volume
  convert 2.5 km to kg
    "km" has measures=length, but "kg" has measures=mass
  """

test "the demo marks each sentence, and corrects the mistakes" {
  var stdout = FakeStdout.new()
  code = with Console = edit stdout, Log = FakeLog.new() { main() }
  expect code == 0
  expect stdout.out.utf8_lossy() == "{expected}\n"
}

test "the demo's grammars have no warnings" {
  expect Grammar(spanish_rules, spanish_words).warnings().is_empty()
  expect Grammar(command_rules, command_words).warnings().is_empty()
}
