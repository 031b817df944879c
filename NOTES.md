# Notes

## Open questions about the spec
- **What is one broken agreement?** Here it's one feature of one part that differs from what its
  rule has for it. So in "this dogs barks" only "dogs" is out of step, which counts once, though it
  disagrees with two words. A word that's wrong in both number and gender counts twice.
- **What if there's no second word?** A rule can fix a value itself, as in `VP -> V NP[case=acc]`.
  If no word has that value, the clash names the rule or its phrase in place of a word.
- **What if a sentence has endless readings?** Rules such as `A -> B` and `B -> A` would give it
  those, so such a grammar is refused when it's read.

## Rules that must always hold
1. In an accepted reading, each variable has one value throughout its rule.
2. A feature that a word leaves unspecified agrees with anything.
3. A sentence is called an agreement mistake only if it would parse with the features ignored, and
   has no consistent reading.
4. A correct sentence is accepted, and I get each of its consistent readings, once.
5. No reading of a mistaken sentence breaks fewer agreements than the one that I'm shown.
6. The two words that I'm told clash really have different values for something that they have to
   share.

## Other rules
- A circle of rules that uses up no word is refused unless two rules in a row fix different values,
  as `N[bar=1] -> N[bar=0]` does. A value that arrives through a variable isn't considered.
- A rule or an entry that's written twice counts once, even if its variables have other names.
