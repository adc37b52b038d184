// Every list of words for dates and ages, apart from those in months.stet and number_words.stet.
// The words are in lower case and have no accents, and one that ends in a hyphen is a stem.
//
// Reading and suggesting often need different lists. A reader may pass over only what leaves the
// meaning as it is, while a suggestion has to take in whatever changes it, read or not.
import ../dates/ages { Counting, Unit }
import ./words { is_among }

// ---- Small words

pub const in_words = "w we"
pub const and_words = "i and"

// These add to an amount or take from it, as in "roczek i 3 miesiące" and "roczek bez 3 dni".
pub const sum_words = "{and_words} bez"

// These join two amounts or two dates, as in "1850 lub 1851" and "70 lat bez 3 dni".
pub const links = "{sum_words} a lub albo badz czy or do na"

// The endings of a number in digits, as in "3-go maja", "w 70-tym roku" and "70-ciu lat". Only an
// ordinal's says that the unit was just begun.
const day_suffixes = "go ego st nd rd th"
pub const ordinal_suffixes = "ty tym ym im szym gim cim mym ej tej {day_suffixes}"
const cardinal_suffixes = "ciu miu tu ch"
pub const number_suffixes = "{ordinal_suffixes} {cardinal_suffixes}"

// ---- Births and deaths

// Only these give a suggested date its kind.
pub const born_verbs = "ur urodzil urodzila"
pub const born_signs = "{born_verbs} *"
pub const died_signs = "zm zmarl zmarla † + ✝ ✞"

// A mark has its kind already, so the readers pass over more forms, such as "urodzona" and "umarł".
pub const born_words = "ur urodz-"
const died_words = "zm zmar- umar-"

// ---- Hedges, without which a clue would say too much. The readers know none, and so flag them.

pub const lived_to_stem = "dozy-"
pub const not_quite_stem = "niecal-"
const completion_stem = "ukoncze-"
const between_words = "miedzy pomiedzy"

// These make no sense after a date or an age, so there they begin something else.
pub const leading_hedges = "przed po od nie niz {between_words} {completion_stem} {lived_to_stem}"

// These suit an age better than a date. A hedge of two words is written as one.
pub const amount_hedges = """
  przeszlo blisko niespelna ponad powyzej ponizej prawie niemal nieomal {not_quite_stem}
  przynajmniej najmniej najwyzej wiecej mniej z_gora z_okladem z_hakiem bez_mala over nearly almost
  """

pub const hedges = """
  {leading_hedges} {amount_hedges} okolo ok kolo pozniej wczesniej zapewne chyba prawdopodobnie
  c ca circa about before after ~ ≈ ± < >
  """

// ---- Dates

const day_words = "d dn dnia dniu die"
pub const year_words = "r rok roku"

// These say nothing about which day it was. Any other word, such as "około" (about) or "przed"
// (before), makes the date unreadable, since passing over it would leave out possible dates. "Się"
// keeps its tail here, which tells it from August.
pub const date_fillers = """
  {year_words} {day_words} {in_words} {day_suffixes} {born_words} {died_words} um zgin- poleg-
  się się? natus nata obiit anno born died on in of the
  """

// These show the reader what a number is. A worn "się" is here because it may have been the month.
pub const words_before_a_day = "{day_words} on the się?"
pub const words_before_a_year = "{year_words} anno"

// A suggestion also takes "dniem" and "rokiem", which follow a hedge such as "przed", and "latach",
// which begins a range. The reader has no use for them, since it flags both.
pub const day_openers = "{day_words} dniem"

// These are marked with the date, since "3 1912" is March but "dnia 3 1912" isn't.
pub const date_openers = "{day_openers} {in_words} {words_before_a_year} rokiem latach on in the"

// These stand inside a date, but can't begin one.
pub const inner_date_words = "{links} {day_suffixes} of m miesiaca"

// These say that two years are a range, and not a birth and a death.
pub const range_words = "latach {between_words}"

// These may stand between a year and a short one, as in "1911 r. lub w 12 r.".
pub const words_between_years = "{links} {year_words} {in_words}"

// The two words of "st. st." or "starego stylu".
pub const old_words = "st star starego"
pub const style_words = "st styl stylu"

// ---- The units of an age

// Polish tells the two ways of counting apart by the unit's case: "70 lat", but "w 70 roku".
table unit_words(unit: Unit, counting: Counting) -> Str {
  :year  | :completed => "lat lata latach l wiosen wiosny years annos"
  :year  | :running   => "roku wiosnie"
  :year  | :either    => "rok r year anno"
  :month | :completed => "miesiace miesiecy months"
  :month | :running   => "miesiacu"
  :month | :either    => "miesiac miesiaca mies m month"
  :week  | :completed => "tygodnie tygodni weeks"
  :week  | :running   => "tygodniu"
  :week  | :either    => "tydzien tygodnia tyg week"
  :day   | :completed => "dni days"
  :day   | :running   => "dniu"
  :day   | :either    => "dzien dnia d day"
}

pub fn unit_named(term: Str) -> (Unit, Counting)? {
  for unit in Unit.all {
    for counting in Counting.all {
      if is_among(term, unit_words(unit, counting)) { return (unit, counting) }
    }
  }

  none
}

pub const all_unit_words =
  Unit.all.flat_map(unit => Counting.all.map(it => Text(unit_words(unit, it)))).join(" ")

// With any number but 1, these make it an ordinal: "70 rok" is the 70th year.
pub const singular_units =
  "rok roku wiosnie miesiac miesiaca miesiacu tydzien tygodnia tygodniu dzien dnia dniu"

// These stand for a singular or a plural alike.
pub const shortened_units = "mies m tyg d"

// A suggestion that ends in one of these takes in its full stop.
pub const abbreviations = "{shortened_units} r l z"

// These units are words of a date too, when they follow a number. "Rok" isn't among them, since
// "1 rok" is an age.
pub const calendar_year_units = "r roku"
pub const calendar_units = "{calendar_year_units} {calendar_day_units} dniu m miesiaca"

// These may begin a date even where an age is waiting for its unit. "Dniu" doesn't, since it's the
// unit of "w 3 dniu życia".
pub const calendar_day_units = "d dnia"

// ---- How an age is counted

// These mean "having completed", whatever follows them.
pub const finished_words = "przezy- ukonczy-"
pub const lived_words = "{finished_words} zyl zyla zyli zylo majac liczac lived aged vixit"

// Before the amount, "ż." and "wieku" mean "lived" and "at the age of". After it, they mean "of
// life".
pub const two_way_words = "z wieku"

// These mean "of his life". The "z" of "ż." is left out, since a suggestion has to tell it from
// that of a maiden name. Within a mark there's no such doubt.
pub const life_words = "zycia swego wieku"
pub const marked_life_words = "{life_words} z"

// An "r." that begins a line is an age's if one of these is next. "Swego" counts only after them.
pub const first_life_words = "zycia {two_way_words}"

// ---- The other words of an age

pub const age_openers = "{in_words} at in"
pub const english_age_words = "the age of his her"

// A number after one of these counts an age, even if its unit could be a date's.
pub const words_before_a_count = "{in_words} wieku"

// Like "żył", these show that an age has begun before any number does.
pub const age_announcers = "wieku {lived_to_stem} {completion_stem} {not_quite_stem}"

// Any word that isn't known, such as "około" (about), makes the age unreadable.
pub const age_fillers =
  "{age_openers} {and_words} {died_words} {cardinal_suffixes} {english_age_words} aetatis suae died"
