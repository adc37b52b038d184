// Reads a carved date, such as "zm. 3 maja 19?2 r.", into every day that it could be.
import text_search
import unicode
import ../dates/calendar { Day, Month, date_of }
import ../dates/day_set { DaySet }
import ../dates/new_style { matching_days, months_in }
import ../dates/old_style
import ./months { every_month, month_names, months_for }
import ./vocabulary { born_words, date_fillers, words_before_a_day, words_before_a_year }
import ./words { Word, could_be_among, could_spell, is_among, is_number }
import ./worn { could_be }

pub const earliest_year = 1000
pub const latest_year = 2099

// `meaning` tells the volunteer how the date was understood.
pub data DateReading { days: DaySet, meaning: Text }

// The parts as they're carved, where a missing one is empty.
data Parts { day: Text = "", month: Text = "", year: Text = "" }

pub fn read_date(text: Str) -> DateReading? {
  // What can be read as a single date is never taken for a double one.
  claim if read_single_date(text) is some(single) { result == single }

  read_single_date(text) else try read_double_date(text)
}

fn read_single_date(text: Str) -> DateReading? {
  if says_old_style(date_terms(text)) { return none }
  parts = try parts_in(text)
  DateReading { days: try parts.possible_days(), meaning: parts.meaning() }
}

// One "st" ends an English "1st", but two are "starego stylu", and then the day isn't Gregorian.
fn says_old_style(terms: [Text]) -> Bool { " {terms.join(" ")} ".contains(" st st ") }

fn parts_in(text: Str) -> Parts? {
  terms = date_terms(text)
  parts = try parts_of(without_fillers(terms))
  if parts.day.is_empty() and could_be_the_day(parts.month, terms) { return none }
  if parts.day.is_empty() and could_be_a_filler(parts.month) { return none }
  if could_be_cut_elsewhere(parts, text) or has_gap(parts, text) { return none }
  if could_be_day_before_month(parts, terms, text) { return none }
  parts
}

fn without_fillers(terms: [Text]) -> List<Text> {
  terms.filter(term => not is_among(term, date_fillers))
}

// One day in the old style and then in the new, as in "3/15 maja 1890" and "25 V (6 VI) 1890".
fn read_double_date(text: Str) -> DateReading? {
  (first, second) = try halves_of(text)
  as_carved = try second.possible_days()
  days = try new_style_days(first, second)
  shared = if first.month.is_empty() { "month" } else { "year" }
  var meaning = second.meaning(style: ", new style")
  if days != as_carved {
    meaning += " The {shared} may be the old-style day's, so it could also be a {shared} later."
  }

  DateReading { days, meaning }
}

// Any slash may be the one between the halves, as the second is in "25/V/6/VI 1890".
fn halves_of(text: Str) -> (Parts, Parts)? {
  for sign in words.words_of(text) {
    if sign.text is not "/" | "(" { continue }
    before = text.slice(0, sign.start) else panic("words are whole letters")
    after = text.slice(sign.end, text.size) else panic("words are whole letters")
    terms = without_fillers(date_terms(before))
    if terms.size > 3 { break }
    first = half_of(terms) else continue
    rest: Text = if sign.text == "(" { try unbracketed(after) } else { after }
    second = half_of(without_fillers(date_terms(rest))) else continue

    // The second half has to be a date by itself, and have any year that the first has.
    if parts_in(rest) == second and (first.year.is_empty() or not second.year.is_empty()) {
      return (first, second)
    }
  }

  none
}

// A half begins with its day, and its month isn't in digits.
fn half_of(terms: [Text]) -> Parts? {
  match terms {
    [_, month, ..] if has_digit(month) => none
    [day] if is_day(day) => Parts { day }
    [day, month] if is_day(day) => Parts { day, month }
    [day, month, year] if is_day(day) and is_full_or_short_year(year) => Parts { day, month, year }
    else => none
  }
}

// What follows an opening bracket, without the closing one, which a mark may stop short of. The
// "(?)" of "25 (?) V 1890" is a doubt about the 25, and not a worn day.
fn unbracketed(text: Str) -> Text? {
  (inside, rest) = text.cut(')')
  if unicode.trim(inside) == "?" { none } else { "{inside} {rest else ""}" }
}

// This is none unless the halves can be the same day, since "3/4 V 1890" may be on either.
fn new_style_days(first: Parts, second: Parts) -> DaySet? {
  // The first half never rules out a day that the second would have by itself.
  claim if result is some(days) {
    second.possible_days() is some(own) and every day: Day {
      if own.has(day) { days.has(day) }
    }
  }

  // It's read only if one of those days could be the first half's day of the month, old style.
  claim if result is not none {
    second.possible_days() is some(own) and any day: Day {
      own.has(day) and any month: Month { old_style.falls_on(day, month, first.days()) }
    }
  }

  // And it is read if both halves could be one day, with what the first lacks as in the second.
  claim every day: Day {
    every month in first.months_beside(second) {
      if second.possible_days() is some(own)
          and own.has(day)
          and old_style.falls_on(day, month, first.days()) {
        result is not none
      }
    }
  }

  as_carved = try second.possible_days()
  old_months = first.months_beside(second)

  // Where the month or the year is carved once, the halves may lie on either side of its end.
  step = if first.month.is_empty() { 1 } else if first.year.is_empty() { 12 } else { 0 }
  old_days = old_style.days_within(old_months + old_months.map(it => it - step), first.days())
  agreed = as_carved.intersection(old_days)
  if agreed.is_empty() { return none }
  prove as_carved.has(agreed.spans[0].first) and old_days.has(agreed.spans[0].first)

  // Then it may also be the first half's, so "25 XII/6 I 1890" could be in 1891.
  later_months = months_in(second.years(), second.months()).map(it => Month(it + step))
  later = new_style.days_within(later_months, second.days())
    .intersection(old_style.days_within(old_months, first.days()))
  DaySet.of(as_carved.spans + later.spans)
}

// The months that a first half could be in, if what it lacks is as in the second.
fn Parts.months_beside(self, second: Parts) -> List<Month> {
  months_in(
    if @year.is_empty() { second.years() } else { @years() },
    if @month.is_empty() { second.months() } else { @months() },
  )
}

// Without its tail, the "się" of "urodził się" would be "sie" for August. So it's given as "się",
// or as "się?" if it's worn.
fn date_terms(text: Str) -> List<Text> {
  var terms = List<Text>()
  for word in words.without_plain_signs(text) {
    for term in words.terms_in(word) {
      if is_reflexive(term, word, terms.last() else "") {
        terms.push(if term.has('?') { "się?" } else { "się" })
      } else {
        terms.push(term)
      }
    }
  }

  terms
}

fn is_reflexive(term: Str, word: Word, before: Str) -> Bool {
  if not could_spell(term, "sie") { return false }
  has_tail = unicode.name_key(word.text).ends_with("ę")
  may_have_lost_tail = term.ends_with("?") and is_among(before, born_words)
  has_tail or may_have_lost_tail or could_spell(before.first_bytes(7), "urodzil")
}

// One number before a year is the month, as in "3.1912", unless the words around it suggest a day
// whose month is missing or was passed over, as in "dnia 3 1912", "3-go 1912" and "3 st. 1912". In
// "3 ????", what looks like the year may be all that's left of "maja".
fn could_be_the_day(month: Str, terms: [Text]) -> Bool {
  if not has_digit(month) { return false }
  at = terms.find(month) else panic("the month is one of the terms")
  next = terms[at + 1]
  (at > 0 and is_among(terms[at - 1], words_before_a_day))
    or next == "????"
    or not (is_full_year(next) or is_among(next, words_before_a_year))
}

// A day may run into its month, as in "3V 1912", and then a worn sign could belong to either. So
// "?V 1912" is in April or in May, and "1?I 1912" could be in January or in November.
fn could_be_cut_elsewhere(parts: Parts, text: Str) -> Bool {
  joined = parts.day + parts.month
  if not joined.has('?') or is_number(joined) { return false }
  text_search.fold(text).contains(joined) and [1, 2].any(cut => {
    day = joined.first_bytes(cut)
    cut != parts.day.size and is_day(day) and not months_for(joined.trim_prefix(day)).is_empty()
  })
}

// What's left of "poległ" may spell the start of "październik".
fn could_be_a_filler(month: Str) -> Bool {
  not is_number(month) and could_be_among(month, date_fillers)
}

// Signs may stand for something that's missing, as in "3.–.1912" and "3 V 19—".
fn has_gap(parts: Parts, text: Str) -> Bool {
  all_words = words.words_of(text)
  year_at = all_words.find_last_where(word => word.text.starts_with(parts.year))
  for at, word in all_words {
    if not is_day(word.text) { continue }
    signs = all_words[at + 1..].split_where(next => not words.is_plain_sign(next))[0]
    is_short_year = parts.year.size == 2 and at == year_at
    if signs.size > 1 or (is_short_year and signs.any(sign => sign.text is not "." | ",")) {
      return true
    }
  }

  false
}

// The month follows the year in "1912-05-03", but the day does in "roku 1912 d. 3/5".
fn could_be_day_before_month(parts: Parts, terms: [Text], text: Str) -> Bool {
  in_order = [parts.year, parts.month, parts.day]
  is_number(parts.month)
    and terms.filter(term => is_number(term)) == in_order
    and is_full_year(parts.year)
    and not ["-", "–", ".", "/", " ", ". "].any(sign => text.contains(in_order.join(sign)))
}

fn has_digit(term: Str) -> Bool { term.bytes.any(byte => byte.is_digit()) }
fn is_full_year(term: Str) -> Bool { is_number(term) and term.size == 4 }
fn is_full_or_short_year(term: Str) -> Bool { is_number(term) and term.size is 2 | 4 }
fn is_day(term: Str) -> Bool { is_number(term) and term.size <= 2 }

fn parts_of(terms: [Text]) -> Parts? {
  match terms {
    [year] if is_full_year(year) => Parts { year }
    [month, year] if is_full_year(year) and not is_full_year(month) => Parts { month, year }
    [day, month] if is_day(day) and not is_number(month) => Parts { day, month }
    [day, month, year] if is_day(day) and is_full_or_short_year(year) => Parts { day, month, year }
    [year, month, day] if is_full_year(year) and is_day(day) => Parts { day, month, year }
    [month, day, year] if is_day(day) and is_full_year(year) => Parts { day, month, year }
    else => none
  }
}

// This is none if some part can't be what it stands for, as with a 13th month.
fn Parts.possible_days(self) -> DaySet? {
  // Whichever digits were worn off, the date that was carved is kept.
  claim every day: Day {
    date = date_of(day)
    if 1000 <= date.year <= 2099
        and could_be(@full_year(), date.year)
        and (@month == "" or months_for(@month).has(date.month))
        and (@day == "" or could_be(@day, date.day)) {
      result is some(days) and days.has(day)
    }
  }

  (years, months, days) = (@years(), @months(), @days())
  if years.is_empty() or months.is_empty() or days.is_empty() { return none }
  matching_days(years, months, days)
}

// A century that wasn't carved is as unknown as one that has worn away.
fn Parts.full_year(self) -> Text { @year.pad_start(4, fill: '?') }

fn Parts.years(self) -> List<Int> {
  claim every year: Int {
    result.has(year) == (1000 <= year <= 2099 and could_be(@full_year(), year))
  }

  worn.readings(@full_year()).filter(year => earliest_year <= year <= latest_year)
}

fn Parts.months(self) -> List<Int> {
  if @month.is_empty() { every_month } else { months_for(@month) }
}

fn Parts.days(self) -> List<Int> {
  claim every day in 1..=31 { result.has(day) == (@day == "" or could_be(@day, day)) }

  worn.readings(if @day.is_empty() { "??" } else { @day }).filter(day => 1 <= day <= 31)
}

fn Parts.meaning(self, style: Str = "") -> Text {
  names = @months().map(month => Text(month_names[month - 1]))
  month = if @month.has('?') or @month.is_empty() { @month.upper_ascii() } else { names[0] }
  day: Text = if @day.is_empty() { "Any day in" } else { @day }
  var sentences: List<Text> = [
    [day, month, @full_year()].filter(part => not part.is_empty()).join(" ") + style,
  ]
  if @day.has('?') {
    sentences.push("The day could be {worn.number_choices(@days())}")
  }

  if @month.has('?') { sentences.push("The month could be {worn.choices(names)}") }
  if @full_year().has('?') {
    sentences.push("The year could be {worn.number_choices(@years())}")
  }

  if @full_year().first_bytes(2).has('?') {
    sentences.push("Only years from {earliest_year} to {latest_year} are considered")
  }

  "{sentences.join(". ")}."
}
