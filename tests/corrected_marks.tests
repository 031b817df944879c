// A final mark stays when the last word is swapped, though the old word or the new one may be
// listed with it.

import agreement { Change, Grammar }

// The rule has this after its unit.
fn units(ending: Str, more_words: Str = "") -> Grammar {
  word_list = """
    <number>: Num
    weight: Thing[dim=mass]
    depth: Thing[dim=length]
    in.: Unit[dim=length]
    kg: Unit[dim=mass]
    = in. kg
    {more_words}
    """
  Grammar("S -> \"set\" Thing[dim=?d] \"to\" Num Unit[dim=?d] {ending}", word_list)
}

// Returns how the corrections end, when the unit doesn't suit the thing.
fn endings(grammar: Grammar, thing: Str, typed: Str) -> List<Text> {
  start = "Set {thing} to 3 "
  grammar.correct("{start}{typed}", 10)
    .map(correction => Text(correction.text.strip_prefix(start) else panic("its start changed")))
}

test "a final dot stays and isn't doubled, whether or not the grammar has it" {
  grammar = units(each(`"."`, ""))
  expect endings(grammar, "weight", "in.") == ["kg."]
  expect endings(grammar, "depth", "kg.") == ["in."]
}

test "a correction starts from the split that the mistake came from" {
  [correction] = units(`"."`).correct("Set weight to 3 in.", 10) else panic("it has one")
  expect correction.words == ["Set", "weight", "to", "3", "kg", "."]
  expect correction.changes == [Change { position: 4, typed: "in.", replacement: "kg" }]
}

test "an old word's dot goes with it if another mark ends the text, unless the grammar needs it" {
  after = each("?", " !", "!?\n")
  expect endings(units(""), "weight", "in.{after}") == ["kg{after}"]
  expect endings(units(`"."`), "weight", "in.{after}") == ["kg.{after}"]
}

test "a new word shares only the final marks that it touches and ends in" {
  (typed, corrected) = each(
    ("kg", "in."),
    ("kg!", "in.!"),
    ("kg...", "in..."),
    ("kg.! ", "in.! "),
    ("kg!.", "in.!."),
    ("kg .", "in. ."),
    ("kg\u{200e}.", "in.\u{200e}"),
  )

  expect endings(units(""), "depth", typed) == [corrected]
}

test "a new word can share several final marks" {
  grammar = units("", "eh?!: Unit[dim=length]\n= kg eh?!")
  expect endings(grammar, "depth", "kg?!") == ["in.?!", "eh?!"]
}

test "a mark that was dropped to find a form stays" {
  grammar = units("", "in: Unit[dim=length]\nlb: Unit[dim=mass]\n= in lb")
  expect endings(grammar, "weight", "in.") == ["kg.", "lb."]
  expect endings(grammar, "weight", "in.!") == ["kg!", "lb.!"]
  expect endings(grammar, "weight", "in...")[1] == "lb..."
}

test "a dot is doubled if the grammar needs them both" {
  expect endings(units(`"." "."`), "depth", "kg..") == ["in..."]
  expect endings(units(`"." "end"`), "depth", "kg. end") == ["in.. end"]
}

test "an old word's own dot goes if the text wouldn't be accepted with it" {
  expect endings(units(`| "stop" "."`), "weight", "in.") == ["kg"]
}

test "my own split has no final mark to keep" {
  expect units("").correct_words(["Set", "weight", "to", "3", "in."], 10)[0].text
    == "Set weight to 3 kg"
  expect units(`"."`).correct_words(["Set", "depth", "to", "3", "kg", "."], 10)[0].text
    == "Set depth to 3 in. ."
}
