// The part that a word could play in a date or an age. Terms are in lower case, without accents.
import ../reading/months { months_for }
import ../reading/number_words { number_stems, number_word, other_numbers }
import ../reading/vocabulary {
  all_unit_words, born_signs, died_signs, hedges, life_words, links, lived_words, unit_named,
}
import ../reading/words { could_be_among, could_begin, is_among, is_number }

pub type Role =
  | number   // Digits and question marks.
  | spelled  // A number in words, or a fraction.
  | worn     // Letters with question marks or digits among them.
  | month
  | unit
  | lived  // "Żył" and its like, which say how an age is counted.
  | hedge  // "Około" and its like, without which a clue would say too much.
  | born
  | died
  | plain

pub fn role_of(term: Str) -> Role {
  if is_number(term) { return :number }
  if term.bytes.any(byte => byte == '?' or byte.is_digit()) { return :worn }
  if is_among(term, born_signs) { return :born }
  if is_among(term, died_signs) { return :died }
  if is_among(term, hedges) { return :hedge }
  if is_among(term, lived_words) { return :lived }
  if unit_named(term) is not none { return :unit }
  if number_word(term) is not none or is_among(term, other_numbers) { return :spelled }
  if months_for(term).is_empty() { :plain } else { :month }
}

// Whether a word is known by how it begins, so that it would keep its role with any ending.
pub fn has_known_stem(term: Str) -> Bool { role_of("{term}_") != :plain }

pub const clue_words =
  "{hedges} {links} {life_words} {lived_words} {all_unit_words} {number_stems} {other_numbers}"

pub fn could_be_unit(term: Str) -> Bool { could_be_among(term, all_unit_words) }

// Whether what's legible of a worn word could begin a word of a date or an age.
pub fn could_be_clue_word(term: Str) -> Bool {
  not months_for(term).is_empty() or could_begin(term, clue_words)
}
