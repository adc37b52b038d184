// Finds how far the words of a date run, whether or not they can be read.
import ../reading/vocabulary {
  date_openers, day_openers, first_life_words, inner_date_words, links, old_words, style_words,
  year_words,
}
import ../reading/words { Word, could_be_among, is_among }
import ./amounts { begins_amount, is_nearly_a_unit, is_short_number, is_short_year, is_year }
import ./tokens { Stretch, Token, Tokens, is_dash }

// A date's words, as far as its year. `next` is the token after it, and after any closing "r." or
// words about the old style.
pub data DatePart {
  stretch: Stretch,
  next: Int = 0,
  numbers: Int = 0,
  has_month: Bool = false,
  has_year: Bool = false,
  // Whether two words about the old style follow it. A double date doesn't need them.
  has_old_style: Bool = false,
}

pub fn opens_date(token: Token) -> Bool { token.role == :hedge or token.is_among(date_openers) }

pub fn date_part_from(tokens: Tokens, first: Int) -> DatePart? {
  if is_nearly_a_unit(tokens, first) or is_nearly_a_unit(tokens, first - 1) { return none }
  start = tokens.skip(first, opens_date)
  var part = DatePart { stretch: Stretch { first, last: start - 1 } }
  for at in start..tokens.all.size {
    token = tokens.at(at)
    is_month = token.role == :month and is_month_here(tokens, at, part)
    is_spelled_day = token.role == :spelled
      and tokens.at(
        tokens.skip(at, it => it.role == :spelled or it.is_among(day_openers))
      ).role is :month | :worn
    if is_month or is_spelled_day or token.role is :number | :worn {
      if begins_amount(tokens, at) { break }
      part.stretch.last = at
      if is_month { part.has_month = true }
      if token.role is :number | :spelled { part.numbers += 1 }
      if is_year(token) { part.has_year = true }
      if is_year(token) and ends_date(tokens, at) {
        if part.numbers > 1 and is_carved_again(tokens, at) { continue }
        part.stretch.last = end_of_year(tokens, at, is_first: at == start)
        break
      }
    } else if at == start or not is_inside(tokens, at, part) {
      break
    }
  }

  if part.stretch.last < start { return none }
  part.next = part.stretch.last + (if is_closing(tokens, part.stretch.last + 1) { 2 } else { 1 })
  part.has_old_style = begins_old_style(tokens, part.next) and not part.is_double(tokens)
  if part.has_old_style { part.next += 2 }
  part
}

// "St. st." or "starego stylu", but not the "st." of "st. sierżant".
fn begins_old_style(tokens: Tokens, at: Int) -> Bool {
  [(at, old_words), (at + 1, style_words)].all(((place, spellings)) => {
    token = tokens.at(place)
    token.role != :number and could_be_among(token.term, spellings)
  })
}

// Jan, Maja, Lis and the II of "Jan Paweł II" could all pass for months.
fn is_month_here(tokens: Tokens, at: Int, part: DatePart) -> Bool {
  (before, token, after) = (tokens.at(at - 1), tokens.at(at), tokens.at(at + 1))
  is_numeral = token.term.bytes.all(byte => byte is 'i' | 'v' | 'x')
  if token.term == "i" and before.role != :number and not is_year(after) { return false }
  is_within = at > part.stretch.first
  if is_within and (is_numeral or (is_short_number(before) and is_year(after))) { return true }

  // As in "V/VI 1912" and "MAJ LUB CZERWIEC 1912".
  other_at = tokens.skip(at + 1, it => it.is_among(links))
  is_first_of_two = tokens.at(other_at).role == :month
    and (other_at > at + 1 or token.is_before_dash() or token.punctuation() == "/")
    and is_year(tokens.at(other_at + 1))
  if is_first_of_two and not token.is_known_name { return true }

  is_beside_number = after.role == :number and after.line == token.line
  if is_numeral {
    return token.text != "i" and (is_beside_number or before.is_sign())
  }

  if token.is_known_name and token.term != "maja" { return false }
  if not token.is_capitalized() { return true }
  is_after_day = part.numbers == 1 and not part.has_month
  if is_within {
    return before.line == token.line or is_after_day or after.role == :number
  }

  is_set_off = tokens.begins_line(at) or before.is_before_dash()
  not token.is_known_name and (before.is_sign() or (is_set_off and is_beside_number))
}

// Whether a date goes on past a word that's no number or month.
fn is_inside(tokens: Tokens, at: Int, part: DatePart) -> Bool {
  (before, token) = (tokens.at(at - 1), tokens.at(at))
  if opens_date(token) or token.is_among(inner_date_words) { return true }

  // Stars may stand for what's missing, as in "3.*.1912".
  if token.term == "*" {
    return token.passage.start == (before.signs.last()?.end else before.passage.end)
  }

  // As in "3 Okt. 1912", "3 maja roku Pańskiego 1912" and "3 wzgl. 15 V 1890". But words that keep
  // coming between numbers are units, as in "2 latka 3 mce 5 dni".
  after = tokens.at(at + 1)
  is_between = is_short_number(before) and is_short_number(after) and before.line == token.line
  is_another = part.numbers > 1 and tokens.at(at - 2).role == :plain
  is_near_more = is_year(after) or is_year(tokens.at(at + 2)) or (is_between and not is_another)
  token.role == :plain and part.numbers > 0 and is_near_more and not token.is_known_name
}

// With no digit left, "????" is as likely to be "maja", unless a dash sets it apart.
fn ends_date(tokens: Tokens, year_at: Int) -> Bool {
  year = tokens.at(year_at)
  year.has_digit()
    or (year.is_before_dash() and year.punctuation() != tokens.at(year_at - 1).punctuation())
}

// Whether the second half of a double date follows this year, as in "25 V 1905/7 VI 1905". A date
// that's years away is more likely to be someone else's.
fn is_carved_again(tokens: Tokens, year_at: Int) -> Bool {
  end = if is_closing(tokens, year_at + 1) { year_at + 1 } else { year_at }
  if not is_before_half(tokens.at(end)) or begins_old_style(tokens, end + 1) { return false }
  day_at = tokens.skip(end + 1, opens_date)
  other_at = tokens.skip(day_at, it => {
    is_short_number(it)
      or it.role is :month | :worn
      or opens_date(it)
      or it.is_among(inner_date_words)
  })

  (year, other) = (tokens.at(year_at), tokens.at(other_at))
  if other_at < day_at + 2 or not is_year(other) { return false }
  match (year.term.to_int(), other.term.to_int()) {
    (some(first), some(second)) => 0 <= second - first <= 1
    else => true
  }
}

fn is_before_half(token: Token) -> Bool {
  token.signs.any(sign => sign.text is "/" | "(") and not token.is_before_dash()
}

// The last token of "1912-05-03" or of "1890/91".
fn end_of_year(tokens: Tokens, at: Int, is_first: Bool) -> Int {
  (year, second, third) = (tokens.at(at), tokens.at(at + 1), tokens.at(at + 2))
  if year.signs.is_empty() or second.line != year.line or not is_day_or_month(second) { return at }
  is_run_on = third.passage.start == second.passage.end + second.punctuation().size
    and second.passage.start == year.passage.end + year.punctuation().size
  if is_first
      and is_run_on
      and is_short_number(third)
      and second.punctuation() == year.punctuation() {
    return at + 2
  }

  if year.punctuation() == "/" { at + 1 } else { at }
}

fn is_day_or_month(token: Token) -> Bool { is_short_number(token) or token.role == :month }

// An "r." or a "roku" that closes a date isn't the unit of an age.
fn is_closing(tokens: Tokens, at: Int) -> Bool {
  (token, after) = (tokens.at(at), tokens.at(at + 1))
  if token.passage == tokens.at(at - 1).passage { return true }
  begins_age = after.line == token.line
    and ((token.term == "rok" and after.term == "i")
      or (tokens.begins_line(at) and after.is_among(first_life_words)))
  token.is_among(year_words) and not begins_age
}

// Whether this can only be a date, and not a part of an age or a stray number.
pub fn DatePart.is_sure(self, tokens: Tokens) -> Bool {
  if @numbers >= 3 or (@has_month and @numbers > 0) { return true }
  if is_short_year(tokens, tokens.skip(@stretch.first, opens_date)) { return true }
  (before, last) = (tokens.at(@stretch.first - 1), tokens.at(@stretch.last))
  @has_year
    and (last.has_digit() or last.is_before_dash() or before.is_sign() or before.is_before_dash())
}

// Whether it has a day, a month and a year, and no other number unless it's a double date.
pub fn DatePart.is_full(self, tokens: Tokens) -> Bool {
  @is_double(tokens) or (@has_year and @numbers + (if @has_month { 1 } else { 0 }) == 3)
}

// Whether it has two days set apart as a double date's are, with a month and a year.
fn DatePart.is_double(self, tokens: Tokens) -> Bool {
  words = tokens.all[@stretch.first..@stretch.last + 1]
  @has_year
    and @has_month
    and words.count(is_short_number) == 2
    and words.find_where(is_short_number) is some(first_day)
    and words.find_last_where(is_short_number) is some(second_day)
    and words[first_day..second_day].any(is_before_half)
}

// Whether it begins as "dnia 3" does, which could otherwise be an age of three days.
pub fn DatePart.names_a_day(self, tokens: Tokens) -> Bool {
  tokens.all[@stretch.first..tokens.skip(@stretch.first, opens_date)].any(
    it => it.is_among(day_openers)
  )
}

// What's left of a date, such as "3.05", "19.." or "dnia 3", is still one. A bare "70" isn't.
pub fn DatePart.is_date(self, tokens: Tokens) -> Bool {
  words = tokens.all[@stretch.first..@stretch.last + 1]
  @has_year
    or @numbers >= 2
    or (@has_month and words.size > 1)
    or @names_a_day(tokens)
    or (@numbers > 0 and words.any(word => word.term.has('?')))
    or (@numbers > 0 and gap_after(tokens.at(@stretch.last)) is not none)
}

// Signs that stand for missing digits, as in "19..", "191_" and "[19]12".
const gap_signs = "… _ [ ]"

// Where a gap that follows this token on its line ends.
pub fn gap_after(token: Token) -> Size? {
  var end: Size? = none
  for at, sign in token.signs {
    if is_gap(token.signs, at) or is_dash(sign) { end = sign.end }
  }

  end
}

// Where a gap that runs into the token at `at` begins, as in "_3 V 1912".
pub fn gap_before(tokens: Tokens, at: Int) -> Size? {
  signs = tokens.at(at - 1).signs
  var start = tokens.at(at).passage.start
  for i, sign in reverse signs {
    if sign.end == start and is_gap(signs, i) { start = sign.start }
  }

  if start < tokens.at(at).passage.start { start } else { none }
}

fn is_gap(signs: [Word], at: Int) -> Bool {
  is_among(signs[at].text, gap_signs)
    or (signs[at].text == "." and [at - 1, at + 1].any(beside => signs.get(beside)?.text == "."))
}
