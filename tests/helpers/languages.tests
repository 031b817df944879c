// Samples of real languages, which several subjects use.

import agreement { Grammar }
import unicode

// The line is the twelfth of the word list.
pub fn french(line: Str = "+ l'") -> Grammar {
  rules = """
    S -> NP[num=?n] V[num=?n] | S Adv
    NP[num=?n] -> Det[num=?n, sound=?s] N[num=?n, sound=?s]
    """
  word_list = """
    le: Det[num=sg, sound=consonant]
    l': Det[num=sg, sound=vowel]
    les: Det[num=pl]
    homme Italie: N[num=sg, sound=vowel]
    hommes: N[num=pl, sound=vowel]
    dort: V[num=sg]
    dorment: V[num=pl]
    aujourd'hui: Adv
    = le l' les
    = homme hommes
    = dort dorment
    {line}
    """
  Grammar(rules, word_list)
}

// Returns each small letter with its capital. Turkish pairs the two kinds of i in its own way.
pub fn alphabets() -> List<(Char, Char)> {
  capitals = List
    .filled_by(0x2_0000, code => Char.of(u32(code)))
    .filter_map(c => c)
    .filter(c => unicode.category(c) is :uppercase_letter | :titlecase_letter)
  capitals.map(c => (unicode.lower_char(c), c)).filter(((small, c)) => small != c)
    + [('i', 'İ'), ('ı', 'I')]
}
