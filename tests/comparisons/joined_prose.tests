// Corrects texts on random grammars whose joined words are easily read as others. They should get
// the corrections that they would with no `+` line and a space at each cut, apart from spaces.

import agreement { Correction }
import random
import ../helpers/fixed_run { count_kinds }
import ../helpers/joined_worlds { Pair, random_pair }
import ../models/cut_model { cut_size }

fn Pair.accepts(self, text: Str) -> Bool { @grammar.parse(text) is :accepted(_) }

fn Pair.joins_next(self, words: [Text], at: Size) -> Bool {
  is_first = words[..at].all(word => word is "(" | "\"")
  at + 1 < words.size and cut_size(@joining, words[at], is_first) == words[at].char_count()
}

// Returns where the spaces after each word start and end. A last mark may have no place of its own.
fn gaps_in(text: Str, words: [Text]) -> List<(Int, Int)> {
  var gaps = List<(Int, Int)>(), rest = text.trim_start()
  for word in words {
    rest = rest.strip_prefix(word) else break
    gaps.push((text.size - rest.size, text.size - rest.trim_start().size))
    rest = rest.trim_start()
  }

  expect gaps.size >= words.size - 1
  gaps
}

type Seen = joined | kept_space | gained_space | own_split

// `apart` is the same correction with no `+` line.
fn check(pair: Pair, correction: Correction, apart: Correction) -> List<Seen> {
  Correction { changes, words, text } = correction
  expect changes == apart.changes and words == apart.words
  expect pair.accepts(text) and text.replace(" ", "") == apart.text.replace(" ", "")

  var seen = List<Seen>()
  for at, (start, end) in gaps_in(text, words) {
    if not pair.joins_next(words, at) { continue }
    if start < end { expect not pair.accepts(text[..start] + text[end..]) }
    seen.push(if start < end { :kept_space } else { :joined })
  }

  seen
}

// Returns the text without the spaces after its joining words.
fn closed_up(pair: Pair, correction: Correction) -> Text {
  var text = copy correction.text
  gaps = gaps_in(text, correction.words)
  for at, (start, end) in reverse gaps {
    if pair.joins_next(correction.words, at) { text = text[..start] + text[end..] }
  }

  text
}

fn compare(seed: u64) -> List<Seen> {
  var rng = random.new(seed), seen = List<Seen>()
  pair = random_pair(edit rng) else return seen
  for _ in 0..16 {
    (text, spaced) = pair.random_texts(edit rng)
    typed = pair.grammar.split(text)
    found = pair.grammar.correct(text, 20) + pair.grammar.correct_words(typed, 20)
    apart = pair.plain.correct(spaced, 20) + pair.plain.correct_words(typed, 20)
    expect found.size == apart.size

    for at, correction in found {
      seen.append(check(pair, correction, apart[at]))
      if at >= found.size / 2 { seen.push(:own_split) }
      if at < found.size / 2 and correction.text.count(" ") > text.count(" ") {
        seen.push(:gained_space)
      }

      // The other spaces stay, apart from any that a word with its own mark had only from a cut, or
      // that were added for a reason that joining has taken away.
      simple = closed_up(pair, apart[at])
      has_marked_cut =
        text != spaced and typed.any(word => word.starts_with("(") and word.ends_with("'"))
      has_added = at < found.size / 2 and apart[at].text.count(" ") > spaced.count(" ")
      if pair.accepts(simple) and not has_marked_cut and not has_added {
        expect correction.text == simple
      }
    }
  }

  seen
}

test "a correction has a space after a joining word only if it needs one" (seed: u64) {
  set_time_limit(120s)
  _ = compare(seed)
}

test "a fixed run of texts is corrected, with spaces that are lost, kept and gained" {
  set_time_limit(120s)
  seen = count_kinds(3000, compare)
  expect Seen.all.all(kind => seen[kind] >= 20)
}
