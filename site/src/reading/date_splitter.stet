// Splits the words of a single date into its day, its month and its year.
import unicode
import ./carved_date { Parts, is_day, is_full_or_short_year, is_full_year }
import ./date_doubts { is_in_doubt }
import ./vocabulary { born_words, date_fillers }
import ./words { Word, could_spell, is_among, is_number }

// `terms` are the text's `date_terms`. This is none if they make no date, or could make another.
pub fn parts_in(text: Str, terms: [Text]) -> Parts? {
  parts = try parts_of(without_fillers(terms))
  if is_in_doubt(parts, terms, text) { none } else { parts }
}

fn parts_of(terms: [Text]) -> Parts? {
  match terms {
    [year] if is_full_year(year) => Parts { year }
    [month, year] if is_full_year(year) and not is_full_year(month) => Parts { month, year }
    [day, month] if is_day(day) and not is_number(month) => Parts { day, month }
    [day, month, year] if is_day(day) and is_full_or_short_year(year) => Parts { day, month, year }
    [year, month, day] if is_full_year(year) and is_day(day) => Parts { day, month, year }
    [month, day, year] if is_day(day) and is_full_year(year) => Parts { day, month, year }
    else => none
  }
}

pub fn without_fillers(terms: [Text]) -> List<Text> {
  terms.filter(term => not is_among(term, date_fillers))
}

// Without its tail, the "się" of "urodził się" would be "sie" for August. So it's given as "się",
// or as "się?" if it's worn.
pub fn date_terms(text: Str) -> List<Text> {
  var terms = List<Text>()
  for word in words.without_plain_signs(text) {
    for term in words.terms_in(word) {
      if is_reflexive(term, word, terms.last() else "") {
        terms.push(if term.has('?') { "się?" } else { "się" })
      } else {
        terms.push(term)
      }
    }
  }

  terms
}

fn is_reflexive(term: Str, word: Word, before: Str) -> Bool {
  if not could_spell(term, "sie") { return false }
  has_tail = unicode.name_key(word.text).ends_with("ę")
  may_have_lost_tail = term.ends_with("?") and is_among(before, born_words)
  has_tail or may_have_lost_tail or could_spell(before.first_bytes(7), "urodzil")
}
