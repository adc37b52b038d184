// However a date or an age is carved, it isn't cut down to a part that says something else.
import unicode
import ../records/people { read_clue }
import ../records/stone { Kind }
import ./clues { clues_of, listed }

const plain_dates = listed("""
  1912 | 3 V 1912 | 13.05.1912 | dnia 3 maja 1912 | 3-go maja 1912 | d. 3 1912 | maj 1912 | 3 sie 1912 |
  3 V 12 | 3 maja | 1912-05-03 | 3/15 V 1890 | 1912/13 | roku 1912 | 1850 lub 1851 | 3 I 1912 |
  3V 1912r | 3 V 19.. | 31 XII 1890 / 12 I 1891 | 1912 dnia 3 maja | 3 (15) maja 1890 |
  25 Maja / 6 Czerwca 1890 | 25 XII (6 I) 1890 | 25 Maja 1905 r. (7 Czerwca 1905)
  """)

const plain_ages = listed("""
  żył lat 70 | 70 lat | w 70 roku życia | w wieku 70 lat | przeżywszy lat 72 | żył 2 lata i 3 miesiące |
  ukończywszy 70 rok życia | żyła lat dwadzieścia pięć | w dwudziestej trzeciej wiośnie życia |
  lat 70 i pół | żył 2 i pół roku | żył lat 2 mies. 3 dni 5 | żył w 70 roku | w 70-tym roku | 6 tygodni
  """)

// These are written out again, so that a slip in the page's own list would show.
const doubts = ["", "około", "ok.", "przed", "po", "przeszło", "blisko", "niespełna"]

// How a phrase is put on a stone. A word that's worn loses one letter or digit.
data Carving {
  hedge: u8,
  hedge_at: u8,
  breaks: [Bool; 8],
  worn_word: u8,
  worn_letter: u8,
  in_capitals: Bool,
}

fn carve(phrase: Str, carving: Carving) -> Text {
  var all_words = phrase.words().list().map(word => Text(word))
  hedge = doubts[carving.hedge % doubts.size]
  if not hedge.is_empty() { all_words.insert(carving.hedge_at % all_words.size, hedge) }
  var text = ""
  for at, word in all_words {
    if at > 0 {
      text += if carving.breaks[at % 8] { "\n" } else { " " }
    }

    for i, letter in word.char_list() {
      is_worn = at == carving.worn_word % 12 and i == carving.worn_letter % word.char_count()
      text.push_char(if is_worn and unicode.is_word_char(letter) { '?' } else { letter })
    }
  }

  if carving.in_capitals { unicode.upper(text) } else { text }
}

// Whether a suggestion allows all that the whole phrase does. An unreadable one allows anything.
fn rules_out_nothing(kind: Kind, suggested: Str, whole: Str) -> Bool {
  (part, _) = read_clue(kind, suggested) else return true
  (all, _) = read_clue(kind, whole) else return false
  match (part, all) {
    (:died(kept), :died(days)) => kept.intersection(days) == days
    else => part == all
  }
}

fn cut_down(inscription: Str, date: Str, age: Str) -> List<(Kind, Text)> {
  clues_of(inscription).filter(
    ((kind, words)) => not rules_out_nothing(kind, words, if kind == :age { age } else { date })
  )
}

test "however a date is hedged, worn or broken, what's suggested rules out none of its days" (
  carving: Carving,
) {
  for phrase in plain_dates {
    date = carve(phrase, carving)
    inscription = "Jan Kot\nzm. {date}\nPokój jego duszy"
    expect (inscription, cut_down(inscription, date, "")) == (inscription, [])
    expect (inscription, clues_of(inscription).map(it => it.0)) == (inscription, [:death])
  }
}

test "however an age is hedged, worn or broken, it isn't suggested as another age" (
  carving: Carving,
) {
  for phrase in plain_ages {
    age = carve(phrase, carving)
    for inscription in ["Jan Kot\n{age}\nPokój jego duszy", "zm. 3 V 1912 r.\n{age}"] {
      expect (inscription, cut_down(inscription, "3 V 1912", age)) == (inscription, [])
    }
  }
}
