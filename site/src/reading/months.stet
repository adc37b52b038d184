// The ways that a month is carved: as digits, as a Roman numeral, or by name.
import ./words { could_spell }
import ./worn

pub const month_names = [
  "January", "February", "March", "April", "May", "June", "July", "August", "September", "October",
  "November", "December",
]

const numerals = ["i", "ii", "iii", "iv", "v", "vi", "vii", "viii", "ix", "x", "xi", "xii"]

// Three Polish cases, and then Latin and English.
const spellings = [
  "styczen stycznia styczniu januarii january",
  "luty lutego lutym februarii february",
  "marzec marca marcu martii march",
  "kwiecien kwietnia kwietniu aprilis april",
  "maj maja maju maii may",
  "czerwiec czerwca czerwcu junii june",
  "lipiec lipca lipcu julii july",
  "sierpien sierpnia sierpniu augusti august",
  "wrzesien wrzesnia wrzesniu septembris september",
  "pazdziernik pazdziernika pazdzierniku octobris october",
  "listopad listopada listopadzie novembris november",
  "grudzien grudnia grudniu decembris december",
]

pub const every_month: List<Int> = [1, 2, 3, 4, 5, 6, 7, 8, 9, 10, 11, 12]

// Every month that a term could be.
pub fn months_for(term: Str) -> List<Int> {
  every_month.filter(month => could_be_month(term, month))
}

fn could_be_month(term: Str, month: Int) -> Bool {
  // With nothing legible, there's no telling whether it was digits, a numeral or a name.
  if term.bytes.all(byte => byte == '?') { return true }
  if words.is_number(term) { return term.size <= 2 and worn.readings(term).has(month) }

  could_spell(term, numerals[month - 1])
    or (term.size >= 3
      and spellings[month - 1].words().any(name => could_spell(term, name.first_bytes(term.size))))
}
