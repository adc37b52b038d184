// Splits an inscription into the pieces that can be selected.
import text_search
import unicode

// A run of letters, digits and question marks, or else one sign such as "." or "†". A worn digit is
// part of its word, so no selection can leave it out. The positions count bytes.
pub data Word { start: Size, end: Size, text: Text }

pub fn words_of(text: Str) -> List<Word> {
  var words = List<Word>(), at: Size = 0, is_in_word = false
  for letter in unicode.graphemes(text) {
    continues_word = letter.chars.any(c => c == '?' or unicode.is_word_char(c))
    if is_in_word and continues_word {
      edit word = words[words.size - 1]
      word.end += letter.size
      word.text += letter
    } else if not unicode.trim(letter).is_empty() {
      words.push(Word { start: at, end: at + letter.size, text: letter })
    }

    is_in_word = continues_word
    at += letter.size
  }

  words
}

// Signs that only separate the parts of a date or an age, or stand for "born" and "died".
const plain_signs = [".", ",", ":", ";", "/", "-", "–", "—", "*", "+", "†", "✝", "✞"]

pub fn is_plain_sign(word: Word) -> Bool { plain_signs.has(word.text) }

// The words of a date or an age, in lower case and without accents. "1912r." gives "1912" and "r".
pub fn terms_of(text: Str) -> List<Text> { without_plain_signs(text).flat_map(terms_in) }

pub fn without_plain_signs(text: Str) -> List<Word> {
  // A row of dots or dashes is a gap, as in "3 V 19..", and mustn't pass for a separator.
  words_of(text.replace("..", "…").replace("--", "…")).filter(word => not is_plain_sign(word))
}

pub fn terms_in(word: Word) -> List<Text> {
  folded = text_search.fold(word.text)

  // An invisible sign, such as a soft hyphen, folds to nothing, which would pass for a number.
  if folded.is_empty() { [word.text] } else { split_after_number(folded) }
}

const worn_digits = ascii_set("0123456789?")

pub fn is_number(term: Str) -> Bool { term.bytes.all(byte => worn_digits.has(byte)) }

fn split_after_number(term: Str) -> List<Text> {
  number = term.first_bytes(term.bytes.skip(0, worn_digits))

  // Without a digit, the question marks may be worn letters, as in "?II".
  if number == term or not number.bytes.any(byte => byte.is_digit()) { return [term] }
  [number, term.trim_prefix(number)]
}

// Whether a list such as "ur urodz-" has the term. An entry that ends in a hyphen is a stem.
pub fn is_among(term: Str, entries: Str) -> Bool {
  entries.words().any(entry => if entry.strip_suffix("-") is some(stem) {
    term.starts_with(stem)
  } else {
    term == entry
  })
}

// Whether a term could be this word, with a question mark for each letter that's worn.
pub fn could_spell(carved: Str, whole: Str) -> Bool {
  if carved.size != whole.size { return false }
  for at, letter in carved.bytes {
    if letter != '?' and letter != whole[at] { return false }
  }

  true
}

// Whether a worn term could be in a list such as `is_among` takes.
pub fn could_be_among(term: Str, entries: Str) -> Bool {
  entries.words().any(entry => if entry.strip_suffix("-") is some(stem) {
    could_spell(term.first_bytes(stem.size), stem)
  } else {
    could_spell(term, entry)
  })
}

// Whether what's legible of a worn word could begin one in a list such as `is_among` takes.
pub fn could_begin(term: Str, entries: Str) -> Bool {
  var legible = term
  while legible.strip_suffix("?") is some(shorter) { legible = shorter }
  entries.words().any(entry => {
    size = if entry.ends_with("-") { min(legible.size, entry.size - 1) } else { legible.size }
    could_spell(legible.first_bytes(size), entry.first_bytes(size))
  })
}
