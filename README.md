# agreement

This is a Stet package for sentences whose words have to agree, as a subject and its verb do in number.
You give it grammar rules and a word list. It tells you whether a sentence is correct, names the two
words that clash if it isn't, and suggests what to write instead. It's meant for marking language
exercises, and for reading commands whose units have to suit each other.

It only computes, so it needs no access to files or the network.

## Getting started

You need `stet` and a copy of this folder. Run these commands in an empty folder, with the path to
that copy in place of `PATH/TO/AGREEMENT`:

```sh
stet new . tool empty --name homework
stet add PATH/TO/AGREEMENT local/agreement
```

Then replace src/main.stet with this program:

```stet
import local/agreement { Grammar }

// The two uses of ?n in a rule have to get the same value.
const rules = """
  S -> NP[num=?n] V[num=?n]
  NP[num=?n] -> Det[num=?n] N[num=?n]
  """

// A line that begins with = lists the forms that a correction may swap.
const word_list = """
  the: Det
  this: Det[num=sg]
  dog: N[num=sg]
  dogs: N[num=pl]
  sleeps: V[num=sg]
  sleep: V[num=pl]
  = dog dogs
  = sleep sleeps
  """

fn main() {
  grammar = Grammar(rules, word_list)
  for warning in grammar.warnings() { Console.print("{warning}") }  // This grammar has none.

  for text in ["The dogs sleep.", "The dog sleep!", "The sleep.", "The fox sleeps."] {
    verdict = match grammar.parse(text) {
      :accepted(readings) => "correct: {readings.first()}"
      :mistake(mistake) => "mistake: {mistake}"
      :no_parse(stuck) => "word {stuck.position + 1} should be: {stuck.expected.join(", ")}"
      :unknown_words(unknown) => "unknown: {unknown.map(word => word.text).join(", ")}"
    }

    Console.print("{text}\n  {verdict}")
    for correction in grammar.correct(text, 10) { Console.print("  try: {correction.text}") }
  }
}
```

Now run `stet run`, which prints this:

```text
The dogs sleep.
  correct: (S (NP[num=pl] (Det[num=pl] The) (N[num=pl] dogs)) (V[num=pl] sleep))
The dog sleep!
  mistake: "dog" has num=sg, but "sleep" has num=pl
  try: The dog sleeps!
  try: The dogs sleep!
The sleep.
  word 2 should be: N
The fox sleeps.
  unknown: fox
```

For a larger example, run `stet run demo/main.stet` in this package's folder. It marks and corrects
Spanish homework, and reads commands with units.

## Writing a grammar

A grammar has rules and a word list. Each line has one rule or listing, and `#` begins a comment. The
first rule says what a sentence is. A *category*, such as `N`, is a kind of word or phrase, and its
*features*, such as `num=sg`, go in brackets after it.

| In the rules | Means |
|-|-|
| `S -> NP[num=?n] VP[num=?n]` | `?n` is a variable, with one value throughout this rule. |
| `NP[num=?n] -> N[num=?n]` | A phrase passes up only the features that are written on the left. |
| `VP -> V NP[case=acc]` | The part must have this value. |
| `NP[num=pl] -> NP "and" NP` | The phrase has this value. A quoted word needn't be in the word list. |
| `Adjs -> () \| Adjs Adj` | A bar separates alternatives, and may begin a new line. `()` is no words. |

| In the word list | Means |
|-|-|
| `dog cat: N[num=sg]` | Each of the words has this entry. |
| `sheep: N[num=sg] \| N[num=pl]` | A word may have several entries, on one line or on several. |
| `the: Det` | A feature that's left out agrees with anything. |
| `"12:30": Time` | Quote a word that has a colon or a `#`. `"""` is the quote mark itself. |
| `<number>: Num[num=pl]` | This stands for any numeral, such as 12 or -2.5. Adding `1: Num[num=sg]` makes an exception. |
| `= der die das` | These are forms of one word, which a correction may swap. |
| `+ l' d' qu'` | These words [join the next one](#joining-words). |

A line that has a colon outside quotes or a comment is always a listing, so `+ plus: Op` lists the word `+`.

`Grammar(rules, word_list)` fails with a `GrammarError`, which has the line, if the text is
malformed, if a rule uses a category that has no rule and no word, or if rules can go round in a
circle for ever without using up a word. It also fails at an `=` line that has fewer than two different
words, `<number>`, a lone punctuation mark, or a word that's neither listed nor quoted in a rule. And it
fails at a `+` line that has no word, a word that doesn't end in an apostrophe, or one that's neither
listed nor quoted.

### Warnings

A misspelled feature just agrees with anything, so with `dog: N[nmu=sg]`, "dog bark" is accepted. Such
a grammar still loads, since a spare feature can carry a meaning, but `grammar.warnings()` lists its
likely slips. Each has a `part`, a `line` and a `message`. The rules' come first, in order of line.
One prints like this:

```text
word list, line 2: N has the feature nmu, but no rule asks for it
```

It warns of just these five kinds of slip:
1. A feature that a rule writes on a part, but that no entry or left side of that category has.
2. A feature that an entry or a left side has, but that no rule writes on a part of that category.
   The sentence's category is skipped, and so is any that's never a part.
3. A variable that's written just once in an entry, or in an alternative together with its left side.
   The alternative `()` is skipped.
4. An alternative that can never be finished, even with the features ignored.
5. A category that has rules, but that no chain of rules leads to from the sentence's.

The first two are given once for each category and feature, and the last once for each category, at
the first line concerned. So once you've mended one, look again.

Other slips are missed: a misspelled value, such as `num=gs`; a misspelled word, or a misspelled
category in the word list; a feature that's left out of one entry or rule while others have it; and an
alternative that can't be finished only because of its values.

## Parsing

`grammar.parse(text)` splits the text at spaces and punctuation, drops a final `.`, `!` or `?` that
the grammar doesn't have, and lets the first word have a capital. `grammar.split(text)` returns those
words, and every position counts them from 0. `grammar.parse_words(words)` takes your own split, and
never changes it. Words are always reported as they were typed.

A *reading* is one way to build the sentence from the rules, and it's *consistent* if everything in it
agrees. A parse has one of four outcomes:

- `:accepted(readings)` means that the sentence has a consistent reading. You can call `first()`,
  `get(index)`, `first_items(most)`, `is_ambiguous()` and `count()`, which is none if it's too large for
  an Int. Each reading is built when you ask for it, so there can be billions.
- `:mistake(mistake)` means that it has none, but would parse with the features ignored. Its `reading`
  breaks the fewest agreements, and `clashes` has one clash for each. A clash's `first` and `second`
  sides each have a `text`, `start`, `end`, `category`, `feature`, `value` and `cause`.
- `:no_parse(stuck)` means that it fails even with the features ignored. It's stuck at `position`, and
  `expected` lists the categories of word that would fit there.
- `:unknown_words(unknown)` gives the `position` and `text` of each word that has no entry.

A side's `cause` is usually `:word`. If its value comes from a rule, it's `:phrase(line)` or
`:rule(line)`, and the side covers that rule's phrase:

    "he and he" has num=pl, but "sees" has num=sg
    "he" has case=nom, but the rule on line 2 needs case=acc in "sees he"

A `Reading` has its `words` and a list of `nodes`, with `root()` and `text_of(node)`. A node has its
`category`, `start`, `end`, `features`, its rule's `line` and `variables`, and its `children`, which
are positions in `nodes`.

## Correcting

`grammar.correct(text, most)` returns up to `most` corrections of an agreement mistake. Each swaps some
words for other forms from their `=` lines, so that the sentence is accepted. A `Correction` has its
`text`, its `words` and its `changes`, each with a `position`, the word as `typed` and its `replacement`.

You can keep some words as they are. In the example above, `grammar.correct("The dog sleep!", 10, keep: [2])`
leaves the word at position 2 alone, and so gives just "The dogs sleep!". To correct your own split,
call `grammar.correct_words(words, most, keep)`.

- You get only the corrections that swap the fewest words, among those that keep your positions.
- At the first word where two corrections differ, one that leaves it as typed comes first, and then the
  order of its `=` lines decides.
- A typed word finds its forms as it finds its entries. It can be swapped for any word that shares a
  line with it, but lines don't merge.
- A new word is spelled as on its line, and [usually](#capitals) gets your first word's capital.
- The text keeps your spaces and punctuation, and is always accepted. For your own split, it's the
  words joined by spaces. [Joining words](#joining-words) and [final marks](#words-that-end-in-a-mark)
  make a few exceptions.

## Limits

These are limits of a grammar:
- **A word can't contain a space.** `New York: N` lists two words, `New` and `York`, with no warning.
  So "York sleeps" is accepted, and "New York sleeps" is stuck at `York`. Write a rule such as
  `N -> "New" "York"` instead. A comma doesn't separate words either, so `cat, hen: N` lists `cat,`.
- **A no-break space (U+00A0) is refused in a grammar,** though it counts as a space in a sentence. A
  French editor may put one before a colon. The line `York : N` then looks right, but gets the error
  "expected a word or a colon at column 5".

These can make a correct sentence look wrong:
- **A listed word hides a cut.** With the [joining word](#joining-words) `d'`, "d'or" is cut into `d'` and
  `or`. But if `d'accord` is listed, it's never cut into `d'` and `accord`. So "Il parle d'accord." can be
  called a mistake, and corrected to "Il parlent d'accord.", though "Il parle d' accord." is accepted.
- **A full stop before a closing quote gets only one split.** If both `mar` and `mar.` are listed,
  "«Veo la mar.»" has the word `mar.`, so it can be called a mistake, and corrected to "«Veo el mar.»".
  It's accepted with a space, as "«Veo la mar .»".
- **Some ordinary typing gives an unknown word.** `ʼ` (U+02BC) and `´` aren't apostrophes, a final `…`
  isn't dropped, and the first word of a text's second sentence can't have an unlisted capital.

These are limits of corrections:
- **A correction starts from the split that the mistake came from.** Suppose that `in` and `in.` are both
  listed, and the rule ends in `"."`. The mistake in "Set weight to 3 in." is then in the word `in`, so
  the line `= in. kg` gives no correction. Put both spellings on it, as `= in in. kg`, to get "Set weight
  to 3 kg."
- **It never adds, drops or moves a word.** So a sentence that's stuck or has an unknown word gets none,
  and nor does a mistake that no swaps can mend.
- **It knows only the grammar,** and not what the learner meant. The fewest swaps may change the meaning,
  or use a reading that nobody intended, so keep the words that an exercise gives. A misspelled value in
  the grammar can even get a correct sentence corrected.
- **A numeral has forms only if it's listed by itself,** and a lone punctuation mark has none.

The package sets no limit on time or memory, and [some grammars are slow](#speed). So give sentences or
grammars from strangers a CPU limit with `tasks.isolated`.

## What is proved and what is only tested

The proofs are about calls that return. Nothing proves that a call ends, or that it doesn't panic.

The proofs and the checks below start from your grammar and words as the package has read them. Reading
the grammar, splitting a text and finding each word's entries are only tested. So is reading a feature
that you leave out as one with no value.

**These are proved** for every grammar and sentence:
- A rule applies just if each of its variables can have one value that suits all of its parts. The
  phrase then has just the features that those values give the rule's left side. A feature with no value
  agrees with anything.
- Every phrase that the parser finds follows one of your rules, and its parts cover its words in order.
  That it finds every reading, and each just once, is only tested.
- The arithmetic that counts and numbers readings is exact, and gives none for a count that's too large
  for an Int. That the count as a whole is right, and that `get` gives each reading once, is only tested.
- Two steps in explaining a mistake are right. When a word or a phrase is fitted into a rule, the
  agreements that it breaks there are counted exactly. And when the package decides that a partly built
  reading isn't worth finishing, one that it kept does at least as well, whatever values the rest of the
  sentence has. The other steps are only tested, and so is the result: that you're shown the fewest
  clashes, and the right words.
- `parse(text)` gives just what `parse_words(split(text))` gives. If the text can be
  [split in several ways](#words-that-end-in-a-mark), it's accepted if any of them is, and the earlier of
  two equally good splits answers. Which of two faulty splits is better is only tested.
- Only a sentence that's reported as an agreement mistake gets corrections, and no more than you asked
  for. A correction's `words` are as many as yours, and are as you typed them at the positions that you
  keep. The rest is only tested: that you get any correction at all, that it makes the fewest swaps that
  the `=` lines allow, and that its `text` and `changes` match its words.

**These are checked on every call,** which panics if one is false:
- Whenever a sentence is accepted, its first reading is checked, even if you look only at the outcome
  or the count: it's a tree of your words under the rules, and each variable has one value throughout
  its rule. Each other reading is checked when you ask for it. The count itself isn't checked.
- A mistake's reading is a tree of your words with the features ignored, and it breaks as many
  agreements as the search counted, which is at least one.
- Each correction is accepted, both as words and as text.

**These are only tested.** The package is compared with slow, simple models on thousands of random small
grammars, with sentences of up to five words. The grammars have quoted words, empty rules, entries with
variables and repeated rules.
- The outcome is right, so a correct sentence is accepted and never called a mistake.
- Each consistent reading is returned once, and the count is right. Under 1% of the sentences have too
  many trees for the model to list, and for those only a few readings are looked at.
- A mistake has exactly the fewest broken agreements. Each clash names the closest two words or rules
  that have to agree and don't, and the clashes are in order. That's also tested with four features.
- A reading shows just the values that its words and rules give it.
- A sentence that doesn't parse is stuck at the right word, with the right categories expected.
- A grammar with a circle is refused, and the line is that of a rule in a circle. Any other is
  accepted.
- A sentence whose last word has three splits is answered by the best of them.
- Which apostrophe is typed, in the grammar or the sentence, changes nothing but how words are spelled.
- Every slip of the five kinds is warned of, once and in order, and nothing else is.
- A mistake gets all of the corrections with the fewest swaps that the `=` lines allow, once each and in
  order, with the right `changes`.
- A correction's text has its words, each space that was added is needed, and your final mark is lost
  only if the text isn't accepted with it.
- Adding `=` lines changes no split, outcome or warning.
- With `+` lines, a text is split and parsed as it would be without them, but with a space at each cut.
  So they change nothing for a text that has no unknown words. They change no warning either.
- A text that's cut gets the same corrections as it would with those spaces, apart from their spacing. A
  correction has a space after a joining word only where it needs one.

A first word's capital is tested for every capital letter, and a correction's for each usual one and on
random lines of units. Final marks and invisible characters are tested on random word lists, and speed
on random sums and long rules, each of which has to be answered rightly within two seconds and 1 GB.
Errors in the notation, the rest of splitting, numerals, accents and unknown words are tested by
examples.

## Apostrophes, marks and capitals

You need this section only if your words have apostrophes, marks or capitals of their own.
[NOTES.md](NOTES.md) has still rarer cases.

### Joining words

`'`, `’` and `‘` are one character in any word, whether it's listed, quoted in a rule or parsed. A word
such as `l'`, which is written with no space after it, goes on a `+` line:

```text
le: Det[sound=consonant]
l': Det[sound=vowel]
homme: N[sound=vowel]
dort: V
= le l'
+ l'
```

With this list and the rule `S -> Det[sound=?s] N[sound=?s] V`, "L'homme dort." has the words `L'`
`homme` `dort`, and it's also what "Le homme dort." is corrected to.

A word that would be unknown is cut after the longest joining word that begins it. The rest is read as
if a space came before it, so it may be cut again, or be unknown itself, as `hmome` is in "L'hmome".
Each piece has its own position. A known word, such as a listed `aujourd'hui` or `d'accord`, is never
cut, and nor is your own split. A word that's on no `+` line, such as `dogs'`, joins nothing.

A correction has no space between a joining word and the word after it, even if you typed one. It keeps
that space only if the text wouldn't be accepted without it, as in "d' or" where `d'or` is listed too and
doesn't fit. If a joining word is swapped for one that doesn't join, a space comes back, so "L'hommes"
becomes "Les hommes".

### Words that end in a mark

If the last word is listed with a final `.`, `!` or `?` that the grammar also has as a word, three
splits are tried: `in.`, then `in` `.`, then `in.` `.`. The best one answers: an accepted sentence,
then the mistake with the fewest clashes, then the sentence that's stuck latest, then unknown words. If
two are as good, the earlier one does. Readings come from that split alone, even if another has some
too, and `split` returns its words. Marks elsewhere are split in just one way. So a listed `in.` keeps
its dot in the middle of a text, and "wait..." doesn't find a listed `...` without a space before it.

In a correction, a final `.`, `!` or `?` stays, so "3 in." becomes "3 kg.", and "3 kg." becomes "3 in.".
But the text has to be accepted, so it changes further where it must:
- It gains a space, as in "el mar . fin" where `mar.` is listed too.
- It doubles a mark if the grammar needs both.
- It loses a swapped word's own final mark if the grammar has that mark but doesn't allow it there.

### Capitals

A sentence's first word may have a capital that it isn't listed with. So "L'Italie" finds `l'Italie`,
though "MW" doesn't find `mW`.

If your first word has a capital, a correction's new first word gets one too, unless it then wouldn't be
found, as with `mW`. The package can't always tell which capital you meant, so it goes by two more rules:

- If the `=` line that gives the new word has your word with its capital, the new word gets no capital
  where that would spell another listed or quoted word. With `= K kg s`, "K of delay" becomes "s of
  delay" if `S` is listed too. With `= I we`, "I were." still becomes "We were."
- If your first word begins with `İ`, the capital of a new word's `i` is `İ`, so "İşçiler geldi."
  becomes "İşçi geldi." Otherwise it's `I`.

These rules have limits:
- If the line has your word only in lower case, the capital is taken to be the sentence's. So "Kg of
  delay" becomes "S of delay", which looks like siemens. It's accepted since a first `S` also finds `s`,
  and for that reason `= K s S` gives both "s of delay" and "S of delay".
- If the line does have your word with its capital, a sentence can lose its own. With `= Sie ihr`, and
  `Ihr` listed too, "Sie schlaft." becomes "ihr schlaft."
- Only your `İ` shows that a word is Turkish, so "Evler geldi." becomes "Işçi geldi."
- A few letters, such as `ǰ` and `ΐ`, are one character in lower case but not as capitals. A first word
  that begins with such a capital finds its entries in lower case, but not its `=` or `+` lines.

## Speed

With a small German grammar of four features, a sentence of 20 words takes under a millisecond, and
one of 300 words with 149 clashes about 30 ms. test/speed.sh times these and many like them:

| A call | Took |
|-|-|
| Correcting "C1 to C2 plus C2 to C1", with 170 currencies on one `=` line | 1 ms |
| Finding 15 clashes in a sum of seven units, where the entry of `plus` has each of seven variables twice | 1 ms |
| Finding one wrong currency in a sum of 13 rates, where rules give 170 currencies their values | 5 ms |
| Finding ten clashes in 25 words of German, where rules list up to five adjectives one by one | 0.1 s |

A call can be slow in these cases, of which only the first needs an ambiguous rule:
- **A sentence has many trees.** Time can grow with the cube of a sentence's length, and for a mistake,
  exponentially with the number of features. A grammar that allowed every bracketing took 2 s on 30
  random words, each with three entries of four features. It took 10 s on 24 with three features of six
  values, when its left side had each variable twice.
- **A mistake is under a long rule, whose words have many entries.** Time grows with the ways to pick the
  words' entries, or with the ways to pick the variables' values if those are fewer. A German sentence
  with six nouns of five adjectives each took 0.3 s, and 30 ms under a recursive rule. One rule for
  eight words took 3 s, when each had 12 entries of eight features.
- **A mistake has very many different values under a variable that's written twice,** in an entry or on
  a left side. A sum of 85 rates that named all 170 currencies took 0.2 s. But where each sum passed up
  both its first unit and its last, 40 different units took 0.7 s, and 80 took 15 s.
- **A correction's phrases can have very many combinations of values.** That counts the values that
  you typed, those that rules ask of their parts, and those that a correction could use. A sum of 50
  rates that named 100 currencies took 2 s and 0.7 GB. Where any currency would do in both places of a
  rate, 170 took 0.3 s, and 500 took 3 s and 0.7 GB. So did 60 in three places.
- **A long list is built from the right.** One of 3,000 words took 5 s and 2 GB under `L -> W L | W`, so
  write it as `L -> L W | W`.
- **Many parts of one rule can each be empty with different values.** A grammar with 16 such parts took
  a second to read.

A sentence with three splits is parsed up to three times, even by `split`.

Corrections are looked for only when you ask. That takes a parse with every form of every word, or a few
if they bring in values that you didn't type, and then a parse to check each correction. Of a billion
corrections of 119 words, the first three took 1 ms, and the first 100,000 took 14 s. Ten with 50,000
changes each took 6 s. Under `S -> S "and" S`, time can grow with the fourth power of the length: ten
took 20 ms for 30 wrong clauses, and 1 s for 100. Each space that's added or kept to get a text accepted
costs a few more parses, so a text that needed 1,000 took 4 s.

## Working on the package

To check a change, run `stet prove --thorough`, and then `stet test --thorough --scripts`.
[NOTES.md](NOTES.md) lists the rules that must always hold.

[agreement.stet](agreement.stet) has every call that a user makes, and the work is done in src/:
1. `notation` reads a grammar's text, and `grammar` numbers it. `cycles` and `word_lines` may refuse it,
   and `slips` finds its warnings.
2. `sentence` splits a text, with `joining` for its cuts. `lookup` finds each word's entries.
3. `decision` picks the outcome. It runs the parser in `chart` with the features enforced by `bindings`,
   and then with them ignored by `shape`.
4. `forest` takes out an accepted sentence's trees, `checked` checks them, and `reading` shows them.
5. For a mistake, [src/search](src/search/README.md) finds the best tree, and `clashes` names the words.
6. `corrections` gets each word's `forms`, finds the fewest `swaps`, and has `layout` write the text.

A module's own tests are beside it, and tests/ has examples for each subject. The slow models are in
tests/models/, the random tests that use them are in tests/comparisons/, and shared fixtures are in
tests/helpers/. Never merge a model with the code that it checks.
