// Corrections ask decision.stet about words, since that's quicker than to parse them. These lemmas
// say that it answers as `parse_words` and `parse` do.

part of agreement

pub proof fn words_are_parsed_as_decided(its_grammar: Grammar, words: [Text]) {
  spec compiled = its_grammar.compiled.value

  claim if its_grammar.parse_words(words) returns outcome {
    if decision.accepts(compiled, words) returns true { outcome is :accepted(_) }
  }

  claim if its_grammar.parse_words(words) returns outcome {
    if decision.decide(compiled, lookup.look_up(compiled, words)) returns :mistake {
      outcome is :mistake(_)
    }
  }
}

pub proof fn an_accepted_split_is_chosen(its_grammar: Grammar, splits: [List<Text>]) {
  require not splits.is_empty()

  claim if its_grammar.best_of(splits) returns (_, outcome) {
    every words in splits {
      if decision.accepts(its_grammar.compiled.value, words) returns true {
        outcome is :accepted(_)
      }
    }
  }
}

pub proof fn a_text_with_an_accepted_split_is_accepted(its_grammar: Grammar, text: Str) {
  spec compiled = its_grammar.compiled.value

  claim if its_grammar.parse(text) returns outcome {
    every words in sentence.splits(compiled, text) {
      if decision.accepts(compiled, words) returns true { outcome is :accepted(_) }
    }
  }
}
