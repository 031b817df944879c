// The last word may be listed with a mark that the grammar also has as a word, as "in." is. Then
// the mark may be the word's, the sentence's or both.

import agreement { Grammar, Outcome, Stuck }
import random { Rng }
import ./helpers/outcomes { described }
import ./helpers/worlds { World }
import ./models/cost_model
import ./models/stuck_model

test "a full stop that the grammar has doesn't turn the last word into an abbreviation" {
  grammar = Grammar(
    "S -> C | C \".\"\nC -> \"veo\" Det[gen=?g] N[gen=?g]",
    "el: Det[gen=m]\nla: Det[gen=f]\nmar: N[gen=f]\nmar.: N[gen=m]",
  )

  expect grammar.parse(each("Veo la mar.", "Veo el mar.")) is :accepted(readings)
    and readings.count() == 1
  expect grammar.split("Veo la mar.") == ["Veo", "la", "mar", "."]
  expect grammar.split("Veo el mar.") == ["Veo", "el", "mar."]
  expect grammar.parse("Veo el mar") is :mistake(_)
  expect grammar.parse_words(["Veo", "la", "mar."]) is :mistake(_)
}

test "a listed full stop can end the sentence in place of the word, or as well as it" {
  grammar =
    Grammar(`S -> "turn" "it" "in" "." | "move" Num Unit "."`, "<number>: Num\nin. cm: Unit")
  expect grammar.parse(each("Turn it in.", "Move 3 in.")) is :accepted(_)
  expect grammar.split("Turn it in.") == ["Turn", "it", "in", "."]
  expect grammar.split("Move 3 in.") == ["Move", "3", "in.", "."]
  expect grammar.parse("Move in.") is :no_parse(stuck)
    and stuck == Stuck { position: 1, expected: ["Num"] }
  expect grammar.split("Move in.") == ["Move", "in."]
}

test "a clash is found in a sentence whose full stop serves twice" {
  grammar = Grammar(
    `S -> "set" Thing[dim=?d] "to" Num Unit[dim=?d] "."`,
    "<number>: Num\nweight: Thing[dim=mass]\nin.: Unit[dim=length]",
  )

  expect grammar.parse("Set weight to 3 in.") is :mistake(mistake)
    and "{mistake}" == `"weight" has dim=mass, but "in." has dim=length`
}

type Verdict = accepted | clashes(Int) | stuck_at(Int) | unknown

fn verdict_of(outcome: Outcome) -> Verdict {
  match outcome {
    :accepted(_) => :accepted
    :mistake(mistake) => :clashes(mistake.clashes.size)
    :no_parse(stuck) => :stuck_at(stuck.position)
    :unknown_words(_) => :unknown
  }
}

fn model_verdict(world: World, words: [Text]) -> Verdict {
  if words.any(word => world.entries_of(word).is_empty()) { return :unknown }
  if stuck_model.find_stuck(world, words) is some(stuck) { return :stuck_at(stuck.position) }
  fewest = cost_model.fewest_broken(world, words) else panic("the models disagree")
  if fewest == 0 { :accepted } else { :clashes(fewest) }
}

fn beats(a: Verdict, b: Verdict) -> Bool {
  match (a, b) {
    (_, :accepted) | (:unknown, _) => false
    (:accepted, _) | (_, :unknown) => true
    (:clashes(mine), :clashes(other)) => mine < other
    (:stuck_at(mine), :stuck_at(other)) => mine > other
    (:clashes(_), :stuck_at(_)) => true
    (:stuck_at(_), :clashes(_)) => false
  }
}

// Which of a world's words are spelled like "in.", "in" and ".".
data Roles { marked: Text, bare: Text, mark: Text }

// Returns the words before the last one, and roles in which one of the splits is usually a
// sentence.
fn random_roles(edit rng: Rng, world: World) -> (List<Text>, Roles) {
  words = worlds.random_sentence(edit rng, world, 4)
  from_end = Set.of(words.reversed() + world.words() + ["unlisted", "missing"]).keys()
  (a, b, c) = (from_end[0], from_end[1], from_end[2])
  match rng.below(3) {
    0 => (words[..max(words.size - 1, 0)], Roles { marked: a, mark: b, bare: c })
    1 => (words[..max(words.size - 2, 0)], Roles { mark: a, bare: b, marked: c })
    else => (words[..max(words.size - 2, 0)], Roles { mark: a, marked: b, bare: c })
  }
}

// Compares the package with the models on a random grammar and sentence. Returns which of the three
// splits was the best, and how good it was.
fn compare(seed: u64) -> (Int, Verdict)? {
  var rng = random.new(seed)
  world = worlds.random_world(edit rng)
  (before, roles) = random_roles(edit rng, world)
  if not world.words().has(roles.marked) or not world.words().has(roles.mark) { return none }

  mark = [".", "!", "?"][rng.below(3)]
  spellings = Map.of_pairs([(roles.marked, "in{mark}"), (roles.bare, "in"), (roles.mark, "{mark}")])
  spelled = worlds.with_spellings(world, word => spellings.get(word) else word)
  grammar = try spelled.grammar()

  splits = [
    before + [roles.marked],
    before + [roles.bare, roles.mark],
    before + [roles.marked, roles.mark],
  ]
  verdicts = splits.map(words => model_verdict(world, words))
  best = verdicts.find_where(mine => not verdicts.any(other => beats(other, mine)))
    else panic("one of them is unbeaten")

  typed = splits.map(words => words.map(word => spellings.get(word) else word))
  text = typed[0].join(" ")
  outcome = grammar.parse(text)
  expect verdict_of(outcome) == verdicts[best] and grammar.split(text) == typed[best]
  expect described(outcome) == described(grammar.parse_words(typed[best]))

  // A caller's own split is never changed.
  expect typed.map(words => verdict_of(grammar.parse_words(words))) == verdicts
  (best, verdicts[best])
}

test "a sentence gets the best answer that its final mark allows" (seed: u64) { _ = compare(seed) }

test "a fixed run of sentences gets the best answers, with each kind of them from each split" {
  set_time_limit(120s)
  found = List.filled_by(4000, seed => compare(u64(seed))).filter_map(best => best)
  for split in 0..3 {
    verdicts = found.filter(best => best.0 == split).map(best => best.1)
    expect verdicts.count(verdict => verdict is :accepted) >= 10
    expect verdicts.count(verdict => verdict is :clashes(_)) >= 10
    expect verdicts.count(verdict => verdict is :stuck_at(_)) >= 10
  }
}

test "the mistake with the fewest clashes is shown, and the earlier split in a draw" {
  rule = `S -> A[f=?x, g=?y] B[f=?x, g=?y] | A[f=?x, g=?y] B[f=?x, g=?y] "."`
  words = "a: A[f=1, g=1]\nin.: B[f=2, g=2]"
  expect Grammar(rule, "{words}\nin: B[f=1, g=2]").split("a in.") == ["a", "in", "."]
  expect Grammar(rule, "{words}\nin: B[f=3, g=3]").split("a in.") == ["a", "in."]
}

test "only the last word's last mark is tried in other ways" {
  grammar = Grammar(`S -> "in" "." W | "wait" "..." | "no" "!" "."`, "in. no!. w: W")
  expect grammar.split("in. w") == ["in.", "w"]
  expect grammar.split("wait...") == ["wait", ".", ".", "."]
  expect grammar.split("no!.") == ["no!."]
}

test "a last word that's a run of marks gives up just one of them" {
  grammar = Grammar(`S -> "wait" ".." "."`, "...: W")
  expect grammar.split("wait ...") == ["wait", "..", "."]
}

test "a last word that's just the mark doesn't serve twice" {
  grammar = Grammar(`S -> W "." "."`, "in: W")
  expect grammar.split(each("in.", "in .")) == ["in", "."]
}

test "the last word is found before marks that are dropped, and with a capital if it's first" {
  grammar = Grammar(`S -> W "."`, "etc.: W")
  expect grammar.split(each("Etc.", "Etc.!", "Etc. ?")) == ["Etc.", "."]
}

test "unknown words are counted in the first split" {
  grammar = Grammar(`S -> W W "."`, "in.: W")
  expect grammar.parse("x in.") is :unknown_words(unknown)
    and unknown.map(word => word.text) == ["x"]
  expect grammar.split("x in.") == ["x", "in."]
}
