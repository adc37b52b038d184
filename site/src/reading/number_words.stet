// Numbers that are spelled out, in Polish or English.
import ./words { is_among }

pub data NumberWord { value: Int, is_ordinal: Bool }

// `stem` begins the Polish ordinal. The words have no accents, and include some old spellings.
table Spelling | value: Int | cardinals: Str                        | stem: Str          | english_ordinal: Str {
  one          | 1          | "jeden jedna jednego"                 | "pierwsz"          | "first"
  two          | 2          | "dwa dwie dwoch dwu"                  | "drugi"            | "second"
  three        | 3          | "trzy trzech"                         | "trzeci"           | "third"
  four         | 4          | "cztery czterech"                     | "czwart"           | "fourth"
  five         | 5          | "piec pieciu"                         | "piat"             | "fifth"
  six          | 6          | "szesc szesciu"                       | "szost"            | "sixth"
  seven        | 7          | "siedem siedm siedmiu"                | "siodm"            | "seventh"
  eight        | 8          | "osiem osm osmiu"                     | "osm"              | "eighth"
  nine         | 9          | "dziewiec dziewieciu"                 | "dziewiat"         | "ninth"
  ten          | 10         | "dziesiec dziesieciu"                 | "dziesiat"         | "tenth"
  eleven       | 11         | "jedenascie jedenastu"                | "jedenast"         | "eleventh"
  twelve       | 12         | "dwanascie dwunastu"                  | "dwunast"          | "twelfth"
  thirteen     | 13         | "trzynascie trzynastu"                | "trzynast"         | "thirteenth"
  fourteen     | 14         | "czternascie czternastu"              | "czternast"        | "fourteenth"
  fifteen      | 15         | "pietnascie pietnastu"                | "pietnast"         | "fifteenth"
  sixteen      | 16         | "szesnascie szesnastu"                | "szesnast"         | "sixteenth"
  seventeen    | 17         | "siedemnascie siedemnastu"            | "siedemnast"       | "seventeenth"
  eighteen     | 18         | "osiemnascie osiemnastu"              | "osiemnast"        | "eighteenth"
  nineteen     | 19         | "dziewietnascie dziewietnastu"        | "dziewietnast"     | "nineteenth"
  twenty       | 20         | "dwadziescia dwudziestu"              | "dwudziest"        | "twentieth"
  thirty       | 30         | "trzydziesci trzydziestu"             | "trzydziest"       | "thirtieth"
  forty        | 40         | "czterdziesci czterdziestu"           | "czterdziest"      | "fortieth"
  fifty        | 50         | "piecdziesiat piecdziesieciu"         | "piecdziesiat"     | "fiftieth"
  sixty        | 60         | "szescdziesiat szescdziesieciu"       | "szescdziesiat"    | "sixtieth"
  seventy      | 70         | "siedemdziesiat siedemdziesieciu"     | "siedemdziesiat"   | "seventieth"
  eighty       | 80         | "osiemdziesiat osiemdziesieciu"       | "osiemdziesiat"    | "eightieth"
  ninety       | 90         | "dziewiecdziesiat dziewiecdziesieciu" | "dziewiecdziesiat" | "ninetieth"
  hundred      | 100        | "sto stu"                             | "setn"             | "hundredth"
}

const ordinal_endings = ["", "y", "a", "m", "ym", "ej", "ego"]

// How every number's words begin, as a list for `is_among`.
pub const number_stems = Spelling.all.map(it => Text("{it.cardinals} {it.stem}-")).join(" ")

// Numbers that the page can't read. Leaving one out would leave a smaller number that it can.
pub const other_numbers = """
  pol poltor- cwierc kilk- pare paru tysiac- osmset- dziewiecset- osmdzies- osmiudzies- siedmdzies-
  siedmiudzies- half ½ ¼ ¾
  """

pub fn number_word(term: Str) -> NumberWord? {
  for spelling in Spelling.all {
    if term == spelling.name or is_among(term, spelling.cardinals) {
      return NumberWord { value: spelling.value, is_ordinal: false }
    }

    is_polish_ordinal =
      term.strip_prefix(spelling.stem) is some(ending) and ordinal_endings.has(ending)
    if is_polish_ordinal or term == spelling.english_ordinal {
      return NumberWord { value: spelling.value, is_ordinal: true }
    }
  }

  none
}

// Whether a word goes on from the number before it, as "five" does from "seventy".
pub fn continues(number: Int, word: NumberWord) -> Bool {
  (number == 100 and word.value < 100)
    or (number % 100 >= 20 and number % 10 == 0 and word.value < 10)
}
