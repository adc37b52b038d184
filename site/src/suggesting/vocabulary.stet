// The part that a word could play in a date or an age. Terms are in lower case, without accents.
import ../dates/ages { Counting, Unit }
import ../reading/age_phrase { lived_words, unit_named, unit_words }
import ../reading/months { months_for }
import ../reading/number_words { number_stems, number_word }
import ../reading/words { could_be_among, could_begin, is_among, is_number }

pub type Role =
  | number   // Digits and question marks.
  | spelled  // A number in words, or a fraction.
  | worn     // Letters with question marks or digits among them.
  | month
  | unit
  | lived  // "Żył" and its like, which say how an age is counted.
  | hedge  // "Około" and its like, without which a clue would say too much.
  | born
  | died
  | plain

// These make no sense after a date or an age, so there they begin something else.
pub const leading_hedges = "przed po od nie niz miedzy pomiedzy ukoncze- dozy-"

// These suit an age better than a date. A hedge of two words is written as one.
pub const amount_hedges = """
  przeszlo blisko niespelna ponad powyzej ponizej prawie niemal nieomal niecal- przynajmniej
  najmniej najwyzej wiecej mniej z_gora z_okladem z_hakiem bez_mala over nearly almost
  """

pub const hedges = """
  {leading_hedges} {amount_hedges} okolo ok kolo pozniej wczesniej zapewne chyba prawdopodobnie
  c ca circa about before after ~ ≈ ± < >
  """

// These join two amounts or two dates, as in "1850 lub 1851" and "70 lat bez 3 dni".
pub const links = "i and a lub albo badz czy or do na bez"

pub const day_words = "d dn dnia dniu dniem die"
pub const life_words = "zycia swego wieku"

// Numbers that the page can't read. Leaving one out would leave a smaller number that it can.
const other_numbers = """
  pol poltor- cwierc kilk- pare paru tysiac- osmset- dziewiecset- osmdzies- osmiudzies- siedmdzies-
  siedmiudzies- half ½ ¼ ¾
  """

pub fn role_of(term: Str) -> Role {
  if is_number(term) { return :number }
  if term.bytes.any(byte => byte == '?' or byte.is_digit()) { return :worn }
  if is_among(term, "ur urodzil urodzila *") { return :born }
  if is_among(term, "zm zmarl zmarla † + ✝ ✞") { return :died }
  if is_among(term, hedges) { return :hedge }
  if is_among(term, lived_words) { return :lived }
  if unit_named(term) is not none { return :unit }
  if number_word(term) is not none or is_among(term, other_numbers) { return :spelled }
  if months_for(term).is_empty() { :plain } else { :month }
}

// Whether a word is known by how it begins, so that it would keep its role with any ending.
pub fn has_known_stem(term: Str) -> Bool { role_of("{term}_") != :plain }

const units =
  Unit.all.flat_map(unit => Counting.all.map(it => Text(unit_words(unit, it)))).join(" ")

pub const clue_words =
  "{hedges} {links} {life_words} {lived_words} {units} {number_stems} {other_numbers}"

pub fn could_be_unit(term: Str) -> Bool { could_be_among(term, units) }

// Whether what's legible of a worn word could begin a word of a date or an age.
pub fn could_be_clue_word(term: Str) -> Bool {
  not months_for(term).is_empty() or could_begin(term, clue_words)
}
