const rules = """
  S -> NP[num=?n] VP[num=?n]
  NP[num=?n] -> Det[num=?n] N[num=?n] | NP[num=?n] PP
  VP[num=?n] -> V[num=?n] | V[num=?n] NP | VP[num=?n] PP
  PP -> "near" NP
  """

const word_list = """
  the: Det
  this: Det[num=sg]
  dog: N[num=sg]
  dogs: N[num=pl]
  sheep: N[num=sg] | N[num=pl]
  sees: V[num=sg]
  see: V[num=pl]
  saw: V
  """

fn outcome_of(sentence: Str) -> Outcome { Grammar(rules, word_list).parse(sentence) }

fn readings_of(sentence: Str) -> Readings {
  :accepted(readings) = outcome_of(sentence) else panic("it wasn't accepted")
  readings
}

test "a correct sentence has its reading" {
  readings = readings_of("the dogs see")
  expect readings.count() == 1 and not readings.is_ambiguous() and readings.get(1) is none
  expect "{readings.first()}"
    == "(S (NP[num=pl] (Det[num=pl] the) (N[num=pl] dogs)) (VP[num=pl] (V[num=pl] see)))"
}

test "a word with several entries has a reading for each one that agrees" {
  expect readings_of("the sheep sees").count() == 1
  both = readings_of("the sheep saw")
  expect both.is_ambiguous() and both.first_items(1).size == 1
  expect both.first_items(9).map(each => copy each.root().variables["n"]).sorted() == ["pl", "sg"]
}

test "a sentence with billions of readings is still accepted" {
  readings = readings_of("the dog sees the dogs{" near the dog".repeat(20)}")
  expect readings.count() == 24_466_267_020
  expect readings.get(24_466_267_019)?.words.size == 65
}

test "there's no reading before the first" {
  expect readings_of("the dogs see").get(each(-1, Int.min_value())) is none
}

test "a sentence with too many readings to count is ambiguous, and has them all" {
  readings = readings_of("the dog sees the dogs{" near the dog".repeat(40)}")
  expect readings.count() is none and readings.is_ambiguous()
  expect readings.get(Int.max_value())?.words.size == 125
}

test "only the consistent readings are counted, when there are too many to list" {
  grammar = Grammar(
    "S[n=?n] -> S[n=?n] S[n=?n]",
    "w: S[n=1] | S[n=2] | S[n=3]\nx: S[n=2] | S[n=3] | S[n=4]",
  )
  :accepted(readings) = grammar.parse("{"w ".repeat(20)}x") else panic("it wasn't accepted")

  // There are this many ways to bracket 21 words, and all of the words have to have 2, or all 3.
  expect readings.count() == 2 * 6_564_120_420
  for index in 0..2 * 6_564_120_420 by 999_999_937 {
    reading = readings.get(index) else panic("it has no such reading")
    expect Set.of(reading.nodes.map(node => copy node.features["n"])).size == 1
  }
}

test "a draw for the fewest broken agreements is settled the same way each time" {
  shown = List.filled_by(5, _ => {
    :mistake(mistake) =
      outcome_of("this dogs saw the sheep near the sheep") else panic("no mistake")
    mistake
  })

  expect shown.all(mistake => mistake == shown[0])
}

test "a sentence that only fails to agree is a mistake" {
  expect outcome_of("the dog near the dogs see") is :mistake(mistake)
    and "{mistake}" == `"dog" has num=sg, but "see" has num=pl`
}

test "a sentence with the wrong structure isn't called a mistake, even if its words clash too" {
  expect outcome_of("this dogs see the") is :no_parse(stuck)
    and stuck == Stuck { position: 4, expected: ["N"] }
  expect outcome_of("") is :no_parse(stuck) and stuck.position == 0
}

test "every unknown word is reported" {
  expect outcome_of("the cat sees a dog") is :unknown_words(unknown)
    and unknown
      == [UnknownWord { position: 1, text: "cat" }, UnknownWord { position: 3, text: "a" }]
}

test "a grammar that can't be read says why" {
  expect Grammar(rules, "the: Det") fails GrammarError { part: :rules, line: 2, .. }
}

test "a sentence can be written as prose, and its words are reported as they were typed" {
  expect outcome_of("The dog sees.") is :accepted(_)
  expect outcome_of("This dogs see!") is :mistake(mistake)
    and mistake.clashes[0].first.text == "This"
}

test "a numeral can have an entry of its own, or be quoted by a rule and still be a number" {
  grammar = Grammar(
    `S -> Num[num=?n] Unit[num=?n] | "gate" "7"`,
    "<number>: Num[num=pl]\n1: Num[num=sg]\nmile: Unit[num=sg]\nmiles: Unit[num=pl]",
  )

  expect grammar.parse(each("1 mile", "2.5 miles.", "7 miles", "Gate 7.")) is :accepted(_)
  expect grammar.parse(each("1 miles", "2 mile")) is :mistake(_)
}

test "a tree as deep as a very long sentence doesn't overflow the stack" {
  set_time_limit(120s)
  grammar = Grammar("S[n=?n] -> S[n=?n] W[n=?n] | W[n=?n]", "a: W[n=1]\nb: W[n=2]")
  long = "a ".repeat(50_000)
  expect grammar.parse(long) is :accepted(readings) and "{readings.first()}".count("a") == 50_000
  expect grammar.parse("b {long}") is :mistake(mistake)
    and "{mistake}" == `"b" has n=2, but "a" has n=1`
}

test "an entry can tie two of its features together with a variable" {
  grammar =
    Grammar("S -> W[n=?x] Same[a=?x, b=?y] W[n=?y]", "1: W[n=1]\n2: W[n=2]\nis: Same[a=?v, b=?v]")
  expect grammar.parse(each("1 is 1", "2 is 2")) is :accepted(_)
  expect grammar.parse("1 is 2") is :mistake(mistake)
    and "{mistake}" == `"1" has n=1, but "2" has n=2`
}

test "a word shows its own entry's variables, and not those of another word's that's like it" {
  grammar = Grammar("S -> W[n=1] W[n=1] W[n=1]", "a: W[n=?x]\nb: W[n=?y]\nc: W")
  :accepted(readings) = grammar.parse("a b c") else panic("it wasn't accepted")
  expect readings.first().nodes[1..].map(node => node.variables.keys().join("")) == ["x", "y", ""]
}

test "an entry counts once if it's repeated with other names for its variables" {
  grammar = Grammar("S -> W", "a <number>: W[n=?x] | W[n=?y]\nA: W")
  expect grammar.parse(each("a", "A", "7")) is :accepted(readings) and readings.count() == 1
}

test "a part that's empty only with the wrong value gives one reading, or a mistake" {
  grammar = Grammar(
    "S -> Det[num=sg] S | W\nDet[num=pl] -> ()",
    "w: W\nthis: Det[num=sg]\nthese: Det[num=pl]",
  )
  expect grammar.parse(each("w", "this this w")) is :accepted(readings) and readings.count() == 1
  expect grammar.parse("these w") is :mistake(mistake) and mistake.clashes.size == 1
}

test "one word can clash with itself" {
  expect Grammar("S -> W[a=?x, b=?x]", "w: W[a=1, b=2]").parse("w") is :mistake(mistake)
    and mistake.clashes.map(clash => (clash.first.start, clash.second.start)) == [(0, 0)]
}

test "a full stop doesn't turn the last word into an abbreviation that's spelled like it" {
  grammar = Grammar(
    `S -> "veo" Det[gen=?g] N[gen=?g]`,
    "el: Det[gen=m]\nla: Det[gen=f]\nmar: N[gen=f]\nmar.: N[gen=m]  # It's short for martes.",
  )

  expect grammar.parse(each("Veo la mar", "Veo la mar.", "Veo el mar.")) is :accepted(readings)
    and readings.count() == 1
  expect grammar.parse("Veo el mar") is :mistake(_)
}

test "a character that can't be seen doesn't make one feature or value into two" {
  rule = "S -> N[num=?n] V[num=?n]"
  verbs = "barks: V[num=sg]\nbark: V[num=pl]"
  expect Grammar(rule, "dog: N[\u{200b}num=sg]\n{verbs}").parse("dog bark") is :mistake(_)
  expect Grammar(rule, "dog: N[num=sg\u{200e}]\n{verbs}").parse("dog barks") is :accepted(_)
}

test "a grammar can have both a subject that's left out and a phrase that begins with itself" {
  latin = """
    S -> NP[case=nom] V
    NP[case=?c] -> N[case=?c] | NP[case=?c] NP[case=gen]
    NP[case=nom] -> ()
    """
  grammar = Grammar(latin, "filia: N[case=nom]\nregis: N[case=gen]\ncantat: V")
  expect grammar.parse(each("Cantat.", "Filia regis cantat.")) is :accepted(readings)
    and readings.count() == 1
}
