type Value = Size where it <= 2
type Triple = [Value?; 3]

fn pattern_of(triple: Triple) -> Pattern { triple.map(value => value.map(known => Size(known))) }

test "just the patterns that could agree are found, in order" (all: List<Triple>, asked: Triple) {
  var patterns = Patterns()
  for triple in all { patterns.push(pattern_of(triple)) }

  expected = List.filled_by(all.size, at => Size(at)).filter(at => {
    [0, 1, 2].all(
      slot => all[at][slot] is none or asked[slot] is none or all[at][slot] == asked[slot]
    )
  })

  expect patterns.agreeing_with(pattern_of(asked)) == expected
}

test "patterns with no features all agree" {
  var patterns = Patterns()
  for _ in 0..3 { patterns.push([]) }
  expect patterns.agreeing_with([]) == [0, 1, 2]
}
