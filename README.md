# agreement

A Stet package that parses sentences under rules whose parts must agree in features such as number,
gender or unit. It returns the consistent readings, or else a reading with the fewest broken
agreements and the two words that clash in each.

Add it to your program with `stet add PATH/TO/THIS/FOLDER local/agreement`. It uses no ports.

```stet
import local/agreement { Grammar }

const rules = """
  S -> NP[num=?n] V[num=?n]
  NP[num=?n] -> Det[num=?n] N[num=?n]
  """

const word_list = """
  the: Det
  this: Det[num=sg]
  dog cat: N[num=sg]
  sheep: N[num=sg] | N[num=pl]
  sleeps: V[num=sg]
  sleep: V[num=pl]
  """

fn main() {
  grammar = Grammar(rules, word_list)
  for sentence in ["The sheep sleep.", "This dog sleep.", "The sleep.", "The fox sleeps."] {
    Console.print(match grammar.parse(sentence) {
      :accepted(readings) => "{readings.first()}"
      :mistake(mistake) => "{mistake}"
      :no_parse(stuck) => "word {stuck.position + 1} should be: {stuck.expected.join(", ")}"
      :unknown_words(unknown) => "unknown: {unknown.map(word => word.text).join(", ")}"
    })
  }
}
```
```
(S (NP[num=pl] (Det[num=pl] The) (N[num=pl] sheep)) (V[num=pl] sleep))
"dog" has num=sg, but "sleep" has num=pl
word 2 should be: N
unknown: fox
```

[demo/main.stet](demo/main.stet) marks Spanish homework, and reads commands with units.

## Writing a grammar

Each line has one rule or listing, and `#` begins a comment. A sentence is what the first rule makes.

| In the rules | Means |
|-|-|
| `S -> NP[num=?n] VP[num=?n]` | `?n` is a variable, with one value throughout this rule. |
| `NP[num=?n] -> N[num=?n]` | A phrase passes up only the features that are written on the left. |
| `VP -> V NP[case=acc]` | The part must have this value. |
| `NP[num=pl] -> NP "and" NP` | The phrase has this value. A quoted word needn't be in the word list. |
| `Adjs -> () \| Adjs Adj` | A bar separates alternatives, and may begin a new line. `()` is no words. |

| In the word list | Means |
|-|-|
| `dog cat: N[num=sg]` | Each of the words has this entry. |
| `sheep: N[num=sg] \| N[num=pl]` | A word may have several entries, on one line or on several. |
| `the: Det` | A feature that's left out agrees with anything. |
| `"12:30": Time` | Quote a word that has a colon or a `#`. `"""` is the quote mark itself. |
| `<number>: Num[num=pl]` | Any numeral, such as 12 or -2.5. Adding `1: Num[num=sg]` makes an exception. |

`Grammar(rules, word_list)` fails with a `GrammarError`, which has the line, if the text is
malformed, if a rule uses a category that nothing makes, or if rules go round in a circle without
using up a word. It can't catch a misspelled feature, since that just agrees with anything.

## Parsing

`grammar.parse(text)` splits the text at spaces and punctuation, drops a final `.`, `!` or `?` that
the grammar doesn't have, and lets the first word have a capital. `grammar.split(text)` returns those
words, and every position counts them from 0. `grammar.parse_words(words)` takes your own split.

| Outcome | What it has |
|-|-|
| `:accepted(readings)` | `first()`, `get(index)`, `first_items(most)`, `is_ambiguous()` and `count()`, which is none if it's too large for an Int. Readings are built on demand, so there can be billions. |
| `:mistake(mistake)` | `reading`, and `clashes` with one for each broken agreement. A clash's `first` and `second` each have `text`, `start`, `end`, `category`, `feature`, `value` and `cause`. |
| `:no_parse(stuck)` | The sentence fails even with its features ignored. `position` is where, and `expected` lists the categories of word that would fit there. |
| `:unknown_words(unknown)` | The `position` and `text` of each word that has no entry. |

A side's `cause` is usually `:word`. If its value comes from a rule, it's `:phrase(line)` or
`:rule(line)`, and the side covers that rule's phrase:

    "he and he" has num=pl, but "sees" has num=sg
    "he" has case=nom, but the rule on line 2 needs case=acc in "sees he"

A `Reading` has its `words` and a list of `nodes`, with `root()` and `text_of(node)`. A node has its
`category`, `start`, `end`, `features`, its rule's `line` and `variables`, and its `children`, which
are positions in `nodes`.

## Speed

With a small German grammar of four features, a sentence of 20 words takes under a millisecond, and
one of 300 words with 149 clashes about 30 ms. Time can grow with the cube of a sentence's length, and
exponentially with the number of features when words and rules are both very ambiguous. A grammar
that allowed every bracketing took 10 s on 30 random words, each with three entries of four
features. Nothing is limited, so give sentences from strangers a CPU limit with `tasks.isolated`.

## What's proved, and what isn't

**Proved,** for the two steps that the parser repeats:
- Making two features agree fails only if they have different values, so one with no value agrees
  with anything. It rules out just the choices of values in which the two differ.
- In the search for the fewest broken agreements, the counts for one variable are exact when two sets
  of parts are joined and when a phrase passes the variable up. The bound that's used to drop a worse
  choice is never too low for that variable.

**Checked on every call,** with a panic if it fails:
- In an accepted reading, each variable has one value throughout its rule.
- A mistake's sentence parses with the features ignored, and its reading breaks as many agreements as
  the search counted.

**Only tested:** the parser that puts those steps together. On thousands of random small grammars it's
compared with a brute-force model, to see that it gives the right outcome, every consistent reading
once, the fewest broken agreements, and clashes whose sides really have to agree. Reading the
notation, refusing grammars and splitting sentences are tested by examples.
