# Notes

## Rules that must always hold
1. In an accepted reading, each variable has one value throughout its rule.
2. A feature that a word leaves unspecified agrees with anything.
3. A sentence is called an agreement mistake only if it would parse with the features ignored, and
   has no consistent reading.
4. A correct sentence is accepted, and I get each of its consistent readings, once. If its final mark
   allows several splits, those are the readings of the first split that has any.
5. No reading of a mistaken sentence breaks fewer agreements than the one that I'm shown. The search
   for it never gives up, or settles for more clashes, to answer sooner.
6. The two words that I'm told clash really have different values for something that they have to
   share.
7. `parse(text)` gives just what `parse_words(split(text))` gives.
8. Which apostrophe I type never changes the outcome, the number of readings or which words clash.
9. A slip of one of the five kinds in [README.md](README.md#warnings) is always warned of, and nothing
   else is. The grammar still loads.
10. Every correction is accepted, both as words and as text, and differs from my sentence only by swaps
    that the `=` lines allow, at positions that I didn't keep. Only an agreement mistake has any.
11. No such correction swaps fewer words, and I get all that swap as few, once each and in order, up to
    the number that I asked for. The search for them never gives up, or settles for more swaps, to
    answer sooner.
12. Adding `=` lines to a grammar never changes how a sentence is split or parsed.
13. With `+` lines, a text is split and parsed just as it would be without them, but with a space at
    each cut. A text with no unknown words has no cuts.

## Other rules

### Grammars
- A circle of rules that uses up no word is refused just if some values let it go round for ever,
  whether or not any word has them. So `N[bar=1] -> N[bar=0]` is allowed.
- A rule or an entry that's written twice counts once, even if its variables have other names.
- A word's entry may use a variable, to say that two of its features are the same.
- A word that the rules quote with different apostrophes is one category, which `expected` and a node
  spell as the first of those rules does. In the name of a category, a feature, a variable or a value,
  `’` and `‘` still differ.
- The sign of an `=` or a `+` line needs no space after it. Words on such a line that differ only in
  their apostrophes, or in how an accent is typed, are one word, and a word may be repeated. Case
  matters there, even for the first word.
- A numeral that only `<number>` covers counts as not listed, so `= 1 2` is refused until both have
  entries of their own.
- A faulty `=` line is reported before a faulty `+` line.

### Warnings
- A slip of kind 3 or 4 is warned of at its alternative's or entry's own line, even if that line begins
  with a bar or repeats another. Those on one line that name the same things share a warning, so
  `NP[num=?n] -> N | Pro` gets one for `?n`.
- Warnings on one line come in the order of their kinds.
- Every rule counts in finding slips, even one that can never be finished or that nothing leads to.

### Finding the words
- An accent matches whether it's typed as one character or two.
- Soft hyphens, zero-width spaces, word joiners, byte order marks and direction marks are ignored, in
  a grammar and in a sentence. Zero-width joiners and non-joiners count, since they change a spelling.
- A numeral is ASCII digits with an optional sign, and single dots or commas between the digits.
- Case matters, except that a first word also has the entries that it would with its first letter in
  lower case. Any other capital has to come after an apostrophe inside it, so "L'ONU" is tried that
  way, but "'TIS" isn't. `I` stands for both `i` and Turkish `ı`.
- Opening marks and apostrophes may come before a first word's capital, as in "'Tis", but digits and
  symbols may not. That goes both for finding the word and for passing its capital on in a correction.
- `( [ " “ „ « ¿ ¡` are split off a word's front and `. , ; : ! ? … ) ] " ” “ »` off its end, apart from
  those that it's listed with. They're then words that the grammar has to have. Apostrophes and hyphens
  are never split off.
- A last word that's listed with a final `.`, `!` or `?` also has the entries that it has without that
  mark, unless the grammar has the mark as a word. So "in." can be "in" there. Its text keeps the mark.
- Of a last word's three splits, the one that's stuck latest is the one with the greatest `position`.
  Only the one final mark is split off, so a listed `no!.` is tried as `no!` `.` but not `no` `!` `.`.
- A word is cut only once its marks are split off, so a joining word that begins with an opening mark
  never cuts one. A listed last word isn't cut in its other splits, so `l'in.` isn't tried as `l'` `in` `.`.

### Outcomes
- Unknown words are reported before anything else.
- A sentence is stuck at the first word with which it can no longer become a sentence, even with the
  features ignored. So a rule that can never be finished, such as `A -> W A` alone, makes no word fit.
- Two entries that only come out alike are two readings. `fish: N | N[num=sg]` gives two where a rule
  needs `num=sg`, and they look the same.
- In a reading, a feature that was left out shows the value that it agrees with, if there is one. In
  a mistake, a word keeps its own values, and a phrase has those that break the least.
- One broken agreement is one feature of one part that differs from what its rule has for it. So in
  "this dogs barks" only "dogs" is out of step, which counts once, though it disagrees with two
  words. A word that's wrong in both number and gender makes two clashes.
- If several readings break equally few agreements, one is returned, the same one each time.
- Clashes come in the order of their words. If several words share the value on one side of a clash,
  the two closest in the sentence are named. A word is named in preference to a phrase, and a phrase
  to a rule.

### Corrections
- A typed word that finds several listed words, as a first "Sie" finds `Sie` and `sie`, has the `=`
  lines of them all, in the word list's order. A new word is spelled as on the first that has it,
  apart from its capital.
- Each `=` line is taken by itself in giving a new first word its capital. So with `= K s` and `= k s`,
  and `S` listed too, "K of delay" gives both "s of delay" and "S of delay", in the order of those
  lines. A line has my word with its capital even if a final mark was dropped to find it there.
- My first word's `İ` may be typed as `I` and a combining dot. Only a plain `i` takes that dot, so `î`
  becomes `Î`.
- Corrections are told apart by their words. So a last word's forms `in` and `in.` can make two
  corrections with one text.
- A correction's text keeps the invisible characters that I typed, apart from those inside a swapped word.
- A swapped last word's own `.`, `!` or `?` goes with it if another final mark follows, so "in.?"
  becomes "kg?". It stays if the split has it as a word too, or if it was dropped to find the form, so
  "mar..." becomes "mares..." though `mar.` is listed.
- A new word shares a final mark only if they touch, so "kg ." becomes "in. ." with my space.
- A correction loses every kind of space after a joining word, even before a mark that's a word. It
  keeps the space before a final mark that's dropped.
- If a space is needed and several places would do, it goes next to the new word, but after a joining
  word only as a last resort. Where a space has to stay, it's as I typed it.
