# Reviews

## 2027-01-09, at bc103d9

I found no wrong answer and no panic, and one case of minutes of work.

### What I tried
I called a `stet build` of the package from a program that isn't committed.
- 140,000 texts and own splits, on 10,000 random grammars with `=` and `+` lines. Their words had
  apostrophes, capitals, and marks of their own. All 54,000 corrections were accepted when parsed again,
  and had their own words in their text. I didn't compare outcomes with a model of my own.
- French by hand: no-break spaces, guillemets, two-part accents, empty texts, each character up to
  U+30FF between words, a `most` of 2^56, and `keep` outside the sentence.
- Sizes: 400,000 listed words, 30,000 quoted ones, a sentence of 100,000 words, 30,000 nested brackets,
  and 100 words of German with over 50 clashes. No call took more than a few seconds.
- Grammars of units and currencies, which found the bug.

### Bug: a mistake takes minutes if a word's entry ties several features together
The grammar adds quantities, with a feature for each SI dimension. It isn't ambiguous: each word has one
entry, and a sentence has one tree. The rules:
```
E[l=?l, m=?m, t=?t, i=?i, k=?k, n=?n, j=?j] -> Num U[l=?l, m=?m, t=?t, i=?i, k=?k, n=?n, j=?j]
  | E[l=?l, m=?m, t=?t, i=?i, k=?k, n=?n, j=?j] Op[l1=?l, m1=?m, t1=?t, i1=?i, k1=?k, n1=?n, j1=?j, l2=?l2, m2=?m2, t2=?t2, i2=?i2, k2=?k2, n2=?n2, j2=?j2] Num U[l=?l2, m=?m2, t=?t2, i=?i2, k=?k2, n=?n2, j=?j2]
```
The words:
```
<number>: Num
F: U[l=-2, m=-1, t=4, i=2, k=0, n=0, j=0]
ohm: U[l=2, m=1, t=-3, i=-2, k=0, n=0, j=0]
S: U[l=-2, m=-1, t=3, i=2, k=0, n=0, j=0]
lx: U[l=-2, m=0, t=0, i=0, k=0, n=0, j=1]
L: U[l=3, m=0, t=0, i=0, k=0, n=0, j=0]
J/K: U[l=2, m=1, t=-2, i=0, k=-1, n=0, j=0]
J/mol: U[l=2, m=1, t=-2, i=0, k=0, n=-1, j=0]
plus: Op[l1=?l, m1=?m, t1=?t, i1=?i, k1=?k, n1=?n, j1=?j, l2=?l, m2=?m, t2=?t, i2=?i, k2=?k, n2=?n, j2=?j]
```
- **Input:** `parse("2 F plus 2 ohm plus 2 S plus 2 lx plus 2 L plus 2 J/K plus 2 J/mol")`, 20 words.
- **Right answer:** a mistake with 15 clashes, at once. It takes under 20 ms if the rule quotes `"plus"`
  and shares the variables itself. SPEC.md names units as a use, and NOTES.md allows such an entry.
  README.md warns of exponential time only "when words and rules are both very ambiguous".
- **What it did:** it gave that answer after 127 s. A correct sum of the same length takes under 20 ms.

That sentence is unusually wrong, but one wrong word is slow too if the values are written in rules:
- With 18 units written as `U[l=1, m=0, …] -> "m"`, "2 m plus 2 kg" took 5 s, and a sum of six with one
  wrong unit took 16 s.
- With the lines below, for 170 currencies, "C1 to C2 plus C1 to C3" took 4 s. With `C1 to C2 plus`
  twelve times before `C1 to C3`, it took 47 s. With the currencies in the word list, the short
  one takes under 20 ms.
  ```
  Sum[from=?a, to=?b] -> Rate[from=?a, to=?b]
    | Sum[from=?a, to=?b] Op[f1=?a, t1=?b, f2=?c, t2=?d] Rate[from=?c, to=?d]
  Rate[from=?a, to=?b] -> Cur[is=?a] "to" Cur[is=?b]
  Cur[is=C1] -> "C1"   # And so on, to C170.
  ```
  The one listed word is `plus: Op[f1=?a, t1=?b, f2=?a, t2=?b]`.

### For the owner to decide
These follow the tickets or README.md, but could hurt a learner. Here ` / ` separates a grammar's lines.

1. **A correct sentence is "corrected" if a listed word hides a cut.** Rules
   `S -> "il" V[n=sg] P[s=?s] N[s=?s] | "il" V[n=pl] Adv`. Words `d': P[s=v]` / `de: P[s=c]` /
   `accord: N[s=v]` / `d'accord: Adv` / `parle: V[n=sg]` / `parlent: V[n=pl]` / `= parle parlent` /
   `= de d'` / `+ d'`. "Il parle d'accord." fits the first alternative, but is called a mistake and
   corrected to "Il parlent d'accord.". And "Il parle de accord." becomes "Il parle d' accord.", which is
   the open question in NOTES.md. Trying the cut as a second split would mend both, but would break the
   rule that `+` lines change nothing for a text with no unknown words.
2. **So is one whose full stop comes before a closing quote.** Rules `S -> "«" C "»" | "«" C "." "»"` /
   `C -> "veo" D[g=?g] N[g=?g]`. Words `el: D[g=m]` / `la: D[g=f]` / `mar: N[g=f]` / `mar.: N[g=m]` /
   `= el la`. "«Veo la mar.»" is called a mistake and corrected to "«Veo el mar.»", since only a text's
   very last word gets three splits.
3. **A mistake gets no correction if it comes from the split that has no forms.** Rules
   `S -> "set" T[d=?d] "to" Num U[d=?d] "."`. Words `<number>: Num` / `weight: T[d=m]` /
   `in in.: U[d=l]` / `kg: U[d=m]` / `= in. kg`. "Set weight to 3 in." gets none, though it gets
   "Set weight to 3 kg." if the rule has no `"."`.
4. **A misspelled value gets no warning, and now gives a wrong correction too.** Rules
   `S -> N[n=?n] V[n=?n]`. Words `dog: N[n=gs]` / `dogs: N[n=pl]` / `barks: V[n=sg]` / `bark: V[n=pl]` /
   `= dog dogs` / `= bark barks`. "Dog barks" is corrected to "Dogs bark".
5. **Some ordinary typing gives an unknown word.** With `+ l'`, that goes for "Lʼhomme" (U+02BC),
   "L´homme", a final `…` where `...` would be dropped, and the capital of a text's second sentence.

## 2027-01-09, second review, at 2154a98

I found no wrong answer and no panic, and two more cases of far too much work. Neither has the tied
entries of the bug above, and neither grammar has an ambiguous rule.

### What I tried
I added the package to a program that isn't committed, as README.md says, and ran a `stet build` of it.
- A model of my own, which the first review lacked, on 47,000 sentences of up to nine words under 7,800
  random grammars of up to three features. Every outcome and number of clashes matched. For 11,600
  mistakes, so did the corrections and their order, against trying every swap, at times with `keep`.
- The notation by hand: other kinds of space and line end, full-width signs and curly quotes. Also odd
  numerals, mixed final marks, and the capitals of corrections.
- One grammar shared by 2,000 calls under `tasks.map`, and a CPU limit by `tasks.isolated`. Both work.
- Times: sums with every bracketing, 20,000 categories, 200,000 different entries, long `=` lines, which
  found bug 1, and German with its full tables of endings, which found bug 2.

### Bug 1: correcting seven words takes over 12 GB if an `=` line is long
The rules:
```
Sum[from=?a, to=?b] -> Rate[from=?a, to=?b] | Sum[from=?a, to=?b] "plus" Rate[from=?a, to=?b]
Rate[from=?a, to=?b] -> Cur[is=?a] "to" Cur[is=?b]
```
The words are 170 currencies, `C1: Cur[is=C1]` to `C170: Cur[is=C170]`, and one line `= C1 C2 … C170`
that has them all. The tickets put units on `=` lines in the same way.
- **Input:** `correct("C1 to C2 plus C2 to C1", 1)`, a rate that's written backwards.
- **Right answer:** "C1 to C2 plus C1 to C2", within seconds. The ticket for corrections says that "the
  first few must still come quickly", and this sentence has only four. They take 0.6 s if `Rate`'s parts
  are written out in `Sum`'s rule, and `parse` takes under a millisecond.
- **What it did:** it had no answer after 38 s, and held 12 GB, so I stopped it. With fewer currencies it
  gives the right answer: 50 took 1 s and 0.4 GB, 80 took 8 s and 3 GB, and 100 took 18 s and 7 GB. At
  that rate 170 would need nearly 60 GB.

One wrong word is enough if it's kept. `correct("C1 to C2 plus C1 to C2 plus C1 to C3", 10, keep: [10])`
passed 12 GB too. README.md does say that correcting is as slow as parsing words that have all of their
forms' entries. But it warns of such times only for many features under very ambiguous rules.

### Bug 2: a German mistake takes minutes if a rule lists its adjectives one by one
Here `X` stands for `[c=?c, g=?g, n=?n, d=?d]`. There are six rules for `NP`, with none to five `AdjX`.
```
S -> NP[c=nom, n=?n] V[n=?n] NP[c=acc] | S P[c=?c] NP[c=?c]
NP[c=?c, n=?n] -> DetX AdjX AdjX N[c=?c, g=?g, n=?n]
```
Each adjective has an entry for each cell that it fills in the usual tables, of four cases, three genders,
two numbers, and weak, mixed or strong. So `kleinen` has 44, such as `Adj[c=dat, g=f, n=sg, d=weak]`. The
articles are listed likewise, with `d=weak`, and a noun has an entry for each of its cases. The rest are
`sieht: V[n=sg]`, `sehen: V[n=pl]`, `mit: P[c=dat]` and `ohne: P[c=acc]`.
- **Input:** `parse("Die schönen neuen kleinen alten roten Hunde sieht der Katze mit das Hund ohne dem Haus mit die Katze ohne dem Hunde mit das Katze.")`
- **Right answer:** a mistake with 10 clashes, at once. It takes 32 ms with one rule for `NP`, and
  `AdjsX -> () | AdjsX AdjX`. README.md gives 30 ms for 300 words of German with 149 clashes, and
  doesn't warn against long rules.
- **What it did:** it gave that answer after 175 s. The corrected sentence takes under a millisecond.

Five adjectives are rare, so this is the lesser bug. But they're all right here, and with only `sieht`
wrong in a short sentence they take 16 ms. Three adjectives are slow too: "Das kleinen alten roten Katze
sehen der kleinen alten roten Haus." took 3 s.

### For the owner to decide
These follow NOTES.md or README.md, or neither rules them out. They add to the five above.

6. **A Turkish correction is misspelled.** Rules `S -> N[n=?n] V[n=?n]`. Words `işçi: N[n=sg]` /
   `işçiler: N[n=pl]` / `geldi: V[n=sg]` / `= işçi işçiler`. "İşçiler geldi." is corrected to
   "Işçi geldi.", though the learner typed the right `İ`. That misspelling is accepted too.
7. **A correction's capital can spell another unit.** Rules `S -> U[d=?d] "of" T[d=?d]`. Words
   `K: U[d=heat]` / `s: U[d=time]` / `S: U[d=cond]` / `delay: T[d=time]` / `= K s`. "K of delay" is
   corrected to "S of delay", which reads as siemens.
8. **A name with a space is listed as two words, with no warning.** With `New York: N[n=sg]`, "New sleeps"
   is accepted, and "New York sleeps" is stuck. Likewise `cat, hen: N` lists `cat,` and not `cat`.
9. **A no-break space in a grammar is refused, with a message that doesn't help.** French editors put one
   before a colon. `chat : N` then gets "expected a word or a colon at column 5", though it looks just
   like a line that loads. In a sentence, it counts as a space.
