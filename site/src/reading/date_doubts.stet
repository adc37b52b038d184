// Notices when wear, a gap or a missing word could have given a date the wrong parts.
import text_search
import ./carved_date { Parts, has_digit, is_day, is_full_year }
import ./months { months_for }
import ./vocabulary { date_fillers, words_before_a_day, words_before_a_year }
import ./words { could_be_among, is_among, is_number }

// `terms` still has the fillers, which may say what a number is.
pub fn is_in_doubt(parts: Parts, terms: [Text], text: Str) -> Bool {
  (parts.day.is_empty()
      and (could_be_the_day(parts.month, terms) or could_be_a_filler(parts.month)))
    or could_be_cut_elsewhere(parts, text)
    or has_gap(parts, text)
    or could_be_day_before_month(parts, terms, text)
}

// One number before a year is the month, as in "3.1912", unless the words around it suggest a day
// whose month is missing or was passed over, as in "dnia 3 1912", "3-go 1912" and "3 st. 1912". In
// "3 ????", what looks like the year may be all that's left of "maja".
fn could_be_the_day(month: Str, terms: [Text]) -> Bool {
  if not has_digit(month) { return false }
  at = terms.find(month) else panic("the month is one of the terms")
  next = terms[at + 1]
  (at > 0 and is_among(terms[at - 1], words_before_a_day))
    or next == "????"
    or not (is_full_year(next) or is_among(next, words_before_a_year))
}

// What's left of "poległ" may spell the start of "październik".
fn could_be_a_filler(month: Str) -> Bool {
  not is_number(month) and could_be_among(month, date_fillers)
}

// A day may run into its month, as in "3V 1912", and then a worn sign could belong to either. So
// "?V 1912" is in April or in May, and "1?I 1912" could be in January or in November.
fn could_be_cut_elsewhere(parts: Parts, text: Str) -> Bool {
  joined = parts.day + parts.month
  if not joined.has('?') or is_number(joined) { return false }
  text_search.fold(text).contains(joined) and [1, 2].any(cut => {
    day = joined.first_bytes(cut)
    cut != parts.day.size and is_day(day) and not months_for(joined.trim_prefix(day)).is_empty()
  })
}

// Signs may stand for something that's missing, as in "3.–.1912" and "3 V 19—".
fn has_gap(parts: Parts, text: Str) -> Bool {
  all_words = words.words_of(text)
  year_at = all_words.find_last_where(word => word.text.starts_with(parts.year))
  for at, word in all_words {
    if not is_day(word.text) { continue }
    signs = all_words[at + 1..].split_where(next => not words.is_plain_sign(next))[0]
    is_short_year = parts.year.size == 2 and at == year_at
    if signs.size > 1 or (is_short_year and signs.any(sign => sign.text is not "." | ",")) {
      return true
    }
  }

  false
}

// The month follows the year in "1912-05-03", but the day does in "roku 1912 d. 3/5".
fn could_be_day_before_month(parts: Parts, terms: [Text], text: Str) -> Bool {
  in_order = [parts.year, parts.month, parts.day]
  is_number(parts.month)
    and terms.filter(term => is_number(term)) == in_order
    and is_full_year(parts.year)
    and not ["-", "–", ".", "/", " ", ". "].any(sign => text.contains(in_order.join(sign)))
}
