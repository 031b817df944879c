import agreement { Change, Correction, Grammar }

fn english() -> Grammar {
  word_list = """
    the: Det
    this: Det[num=sg]
    these: Det[num=pl]
    dog: N[num=sg]
    dogs cattle: N[num=pl]
    sleeps: V[num=sg]
    sleep: V[num=pl]
    = this these
    = dog dogs
    = sleep sleeps
    """
  Grammar("S -> C | S \"and\" C\nC -> Det[num=?n] N[num=?n] V[num=?n]", word_list)
}

fn texts(corrections: [Correction]) -> List<Text> { corrections.map(each => copy each.text) }

test "my own split is corrected, and its text is its words joined by spaces" {
  expect english().correct_words(["These", "dog", "sleeps"], 10) == [
    Correction {
      changes: [Change { position: 0, typed: "These", replacement: "This" }],
      words: ["This", "dog", "sleeps"],
      text: "This dog sleeps",
    },
  ]
}

test "my own split isn't changed, and has no corrections unless it's a mistake" {
  expect english().correct_words(["This", "dog", "sleep."], 10).is_empty()
  expect english().correct_words([], 10).is_empty()

  grammar = Grammar("S -> Pro V", "I: Pro\nlie: V\nlies: N\n= lie lies")
  expect grammar.correct_words(["I", each("lie", "lies")], 10).is_empty()
}

test "a position outside my own split is ignored" {
  keep = [each(-1, 3, Int.min_value(), Int.max_value()), 0, 0]
  expect texts(english().correct_words(["these", "dog", "sleeps"], 10, keep))
    == ["these dogs sleep"]
}
