# Reviews

## 2027-01-09, at bc103d9

I found no wrong answer and no panic, and one case of minutes of work.

### What I tried
I called a `stet build` of the package from a program that isn't committed.
- 140,000 texts and own splits, on 10,000 random grammars with `=` and `+` lines. Their words had
  apostrophes, capitals, and marks of their own. All 54,000 corrections were accepted when parsed again,
  and had their own words in their text. I didn't compare outcomes with a model of my own.
- French by hand: no-break spaces, guillemets, two-part accents, empty texts, each character up to
  U+30FF between words, a `most` of 2^56, and `keep` outside the sentence.
- Sizes: 400,000 listed words, 30,000 quoted ones, a sentence of 100,000 words, 30,000 nested brackets,
  and 100 words of German with over 50 clashes. No call took more than a few seconds.
- Grammars of units and currencies, which found the bug.

### Bug: a mistake takes minutes if a word's entry ties several features together
The grammar adds quantities, with a feature for each SI dimension. It isn't ambiguous: each word has one
entry, and a sentence has one tree. The rules:
```
E[l=?l, m=?m, t=?t, i=?i, k=?k, n=?n, j=?j] -> Num U[l=?l, m=?m, t=?t, i=?i, k=?k, n=?n, j=?j]
  | E[l=?l, m=?m, t=?t, i=?i, k=?k, n=?n, j=?j] Op[l1=?l, m1=?m, t1=?t, i1=?i, k1=?k, n1=?n, j1=?j, l2=?l2, m2=?m2, t2=?t2, i2=?i2, k2=?k2, n2=?n2, j2=?j2] Num U[l=?l2, m=?m2, t=?t2, i=?i2, k=?k2, n=?n2, j=?j2]
```
The words:
```
<number>: Num
F: U[l=-2, m=-1, t=4, i=2, k=0, n=0, j=0]
ohm: U[l=2, m=1, t=-3, i=-2, k=0, n=0, j=0]
S: U[l=-2, m=-1, t=3, i=2, k=0, n=0, j=0]
lx: U[l=-2, m=0, t=0, i=0, k=0, n=0, j=1]
L: U[l=3, m=0, t=0, i=0, k=0, n=0, j=0]
J/K: U[l=2, m=1, t=-2, i=0, k=-1, n=0, j=0]
J/mol: U[l=2, m=1, t=-2, i=0, k=0, n=-1, j=0]
plus: Op[l1=?l, m1=?m, t1=?t, i1=?i, k1=?k, n1=?n, j1=?j, l2=?l, m2=?m, t2=?t, i2=?i, k2=?k, n2=?n, j2=?j]
```
- **Input:** `parse("2 F plus 2 ohm plus 2 S plus 2 lx plus 2 L plus 2 J/K plus 2 J/mol")`, 20 words.
- **Right answer:** a mistake with 15 clashes, at once. It takes under 20 ms if the rule quotes `"plus"`
  and shares the variables itself. SPEC.md names units as a use, and NOTES.md allows such an entry.
  README.md warns of exponential time only "when words and rules are both very ambiguous".
- **What it did:** it gave that answer after 127 s. A correct sum of the same length takes under 20 ms.

That sentence is unusually wrong, but one wrong word is slow too if the values are written in rules:
- With 18 units written as `U[l=1, m=0, …] -> "m"`, "2 m plus 2 kg" took 5 s, and a sum of six with one
  wrong unit took 16 s.
- With the lines below, for 170 currencies, "C1 to C2 plus C1 to C3" took 4 s. With `C1 to C2 plus`
  twelve times before `C1 to C3`, it took 47 s. With the currencies in the word list, the short
  one takes under 20 ms.
  ```
  Sum[from=?a, to=?b] -> Rate[from=?a, to=?b]
    | Sum[from=?a, to=?b] Op[f1=?a, t1=?b, f2=?c, t2=?d] Rate[from=?c, to=?d]
  Rate[from=?a, to=?b] -> Cur[is=?a] "to" Cur[is=?b]
  Cur[is=C1] -> "C1"   # And so on, to C170.
  ```
  The one listed word is `plus: Op[f1=?a, t1=?b, f2=?a, t2=?b]`.

### For the owner to decide
These follow the tickets or README.md, but could hurt a learner. Here ` / ` separates a grammar's lines.

1. **A correct sentence is "corrected" if a listed word hides a cut.** Rules
   `S -> "il" V[n=sg] P[s=?s] N[s=?s] | "il" V[n=pl] Adv`. Words `d': P[s=v]` / `de: P[s=c]` /
   `accord: N[s=v]` / `d'accord: Adv` / `parle: V[n=sg]` / `parlent: V[n=pl]` / `= parle parlent` /
   `= de d'` / `+ d'`. "Il parle d'accord." fits the first alternative, but is called a mistake and
   corrected to "Il parlent d'accord.". And "Il parle de accord." becomes "Il parle d' accord.", which is
   the open question in NOTES.md. Trying the cut as a second split would mend both, but would break the
   rule that `+` lines change nothing for a text with no unknown words.
2. **So is one whose full stop comes before a closing quote.** Rules `S -> "«" C "»" | "«" C "." "»"` /
   `C -> "veo" D[g=?g] N[g=?g]`. Words `el: D[g=m]` / `la: D[g=f]` / `mar: N[g=f]` / `mar.: N[g=m]` /
   `= el la`. "«Veo la mar.»" is called a mistake and corrected to "«Veo el mar.»", since only a text's
   very last word gets three splits.
3. **A mistake gets no correction if it comes from the split that has no forms.** Rules
   `S -> "set" T[d=?d] "to" Num U[d=?d] "."`. Words `<number>: Num` / `weight: T[d=m]` /
   `in in.: U[d=l]` / `kg: U[d=m]` / `= in. kg`. "Set weight to 3 in." gets none, though it gets
   "Set weight to 3 kg." if the rule has no `"."`.
4. **A misspelled value gets no warning, and now gives a wrong correction too.** Rules
   `S -> N[n=?n] V[n=?n]`. Words `dog: N[n=gs]` / `dogs: N[n=pl]` / `barks: V[n=sg]` / `bark: V[n=pl]` /
   `= dog dogs` / `= bark barks`. "Dog barks" is corrected to "Dogs bark".
5. **Some ordinary typing gives an unknown word.** With `+ l'`, that goes for "Lʼhomme" (U+02BC),
   "L´homme", a final `…` where `...` would be dropped, and the capital of a text's second sentence.
