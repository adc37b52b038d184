// Tells a number that counts an age, as in "70 lat", from one that's part of a date.
import ../reading/months { months_for }
import ../reading/vocabulary {
  age_openers, calendar_units, calendar_year_units, day_openers, in_words, life_words, links,
  lived_to_stem, not_quite_stem, number_suffixes, two_way_words, words_before_a_count,
  words_between_years, year_words,
}
import ../reading/words { could_be_among, could_begin }
import ./roles { could_be_unit }
import ./tokens { Token, Tokens }

// A doubtful year such as "1912?" counts too.
pub fn is_year(token: Token) -> Bool {
  token.role == :number and (token.term == "????" or (token.term.size >= 4 and token.has_digit()))
}

pub fn is_short_number(token: Token) -> Bool { token.role == :number and not is_year(token) }

pub fn is_count(token: Token) -> Bool { is_short_number(token) or token.role == :spelled }

pub fn follows_count(tokens: Tokens, at: Int) -> Bool {
  is_count(tokens.at(at - 1)) or is_suffix(tokens, at - 1)
}

pub fn opens_age(token: Token) -> Bool { token.role == :lived or token.is_among(age_openers) }

// "Ż." is "żył" or "życia", but a "z" with no full stop may begin a maiden name.
pub fn is_life_word(token: Token) -> Bool {
  token.is_among(life_words)
    or (token.term == "z" and (token.text is not "z" | "Z" or token.punctuation().starts_with(".")))
}

// "Niecały rok" is an age with no number, and casts no doubt on a date beside it.
pub fn is_nearly_a_unit(tokens: Tokens, at: Int) -> Bool {
  tokens.at(at).is_among(not_quite_stem) and tokens.at(at + 1).role == :unit
}

// The "wieku" of "dożył sędziwego wieku", which is a whole age with no number, if it ends its line.
pub fn ends_numberless_age(tokens: Tokens, at: Int) -> Bool {
  (verb, noun) = (tokens.at(at - 2), tokens.at(at))
  tokens.begins_line(at + 1) and is_life_word(noun) and verb.is_among(lived_to_stem)
}

// The "tym" of "70-tym" or of "70tym".
pub fn is_suffix(tokens: Tokens, at: Int) -> Bool {
  (number, token) = (tokens.at(at - 1), tokens.at(at))
  is_attached = number.passage == token.passage
    or (number.is_before_dash() and number.signs[0].end == token.passage.start)
  number.role == :number
    and token.role == :plain
    and (is_attached or (token.is_among(number_suffixes) and tokens.at(at + 1).role == :unit))
}

// Where the unit is that follows a number, or a row of them such as "70–75" or "1 i pół".
pub fn unit_after(tokens: Tokens, first: Int) -> Int? {
  for at in first..tokens.all.size {
    (before, token) = (tokens.at(at - 1), tokens.at(at))
    if token.role == :unit or (at > first and is_worn_unit(tokens, at)) { return at }
    if is_short_number(token) {
      is_another = before.has_digit() and (before.punctuation() == "." or tokens.begins_line(at))
      if at > first and is_another { return none }
    } else if token.role is not :spelled | :worn and not token.is_among(links) {
      if not is_suffix(tokens, at) { return none }
    }
  }

  none
}

// What's left of "roku" or "lat", unless the rest of a date follows it.
fn is_worn_unit(tokens: Tokens, at: Int) -> Bool {
  (token, after) = (tokens.at(at), tokens.at(at + 1))
  token.role == :worn
    and could_be_unit(token.term)
    and months_for(token.term).is_empty()
    and (after.line != token.line or after.role is not :month | :number)
}

pub fn begins_amount(tokens: Tokens, at: Int) -> Bool {
  unit_at = unit_after(tokens, at) else return false
  if is_short_year(tokens, at) { return false }
  (before, unit, after) = (tokens.at(at - 1), tokens.at(unit_at), tokens.at(unit_at + 1))
  if unit.is_among(day_openers) and after.role == :month and after.term != "i" { return false }
  if before.role == :lived or before.is_among(words_before_a_count) or is_life_word(after) {
    return true
  }

  // "2 i pół roku" has nothing to do with January, even if it's worn.
  end = tokens.at(unit_at - 1)
  if end.role == :spelled or (end.role == :worn and tokens.at(unit_at - 2).term == "i") {
    return true
  }

  // A "70 r." that ends its line is no month, and it's a year only if a month comes before it.
  if unit.is_among(calendar_year_units)
      and tokens.begins_line(unit_at + 1)
      and tokens.begins_line(at) {
    return not is_short_number(before) and before.role is not :month | :worn
  }

  not unit.is_among(calendar_units) and not has_own_numbers(tokens, unit_at)
}

// In "3 V 12 lat 70" the unit has a number after it, so it doesn't need the 12.
fn has_own_numbers(tokens: Tokens, unit_at: Int) -> Bool {
  var at = unit_at
  while tokens.at(at).role == :unit and is_short_number(tokens.at(at + 1)) { at += 2 }
  tokens.at(unit_at - 1).role == :number and tokens.at(at).role != :unit
}

pub fn could_be_link(token: Token) -> Bool {
  token.is_among(links) or (token.role == :worn and could_begin(token.term, links))
}

pub fn is_before_tie(token: Token) -> Bool {
  token.is_before_dash() or token.signs.any(sign => sign.text is "/" | "(" | "[")
}

// The "45" of "1939–45 r." and the "12" of "1911 lub 12", but not one that says it's an age.
pub fn is_short_year(tokens: Tokens, at: Int) -> Bool {
  (token, after) = (tokens.at(at), tokens.at(at + 1))
  if not is_short_number(token) or not is_tied_to_year(tokens, at) { return false }

  // One digit is more likely to begin an age, as in "1 rok", "2,5 roku" and "2 latka".
  if token.term == "1" or (token.term.size == 1 and not after.is_among(year_words)) { return false }
  unit_at = unit_after(tokens, at) else return not could_be_unread_unit(tokens, at + 1)
  if could_be_among(tokens.at(unit_at).term, year_words) {
    return tokens.at(unit_at - 1).role != :spelled and not says_of_life(tokens, unit_at + 1)
  }

  // Another unit makes it an age, unless that has a number of its own, as in "1939–45, 70 lat".
  if after.role == :number and not token.is_before_dash() { return true }
  tokens.at(unit_at).role == :unit
    and has_own_numbers(tokens, unit_at)
    and not tokens.begins_line(unit_at + 1)
    and (tokens.begins_line(unit_at) or tokens.begins_line(unit_at + 2))
}

// As in "45 l?t" and "10 niedziel i 3 dni".
fn could_be_unread_unit(tokens: Tokens, at: Int) -> Bool {
  token = tokens.at(at)
  if token.role == :worn { return could_be_unit(token.term) }
  token.role == :plain and tokens.at(at + 1).term == "i" and unit_after(tokens, at + 2) is not none
}

// A "w" needs a link before it, since "1912 – w 45 r." is an age and "1911 lub w 12 r." isn't.
fn is_tied_to_year(tokens: Tokens, at: Int) -> Bool {
  year_at = tokens.all[..at].find_last_where(
    it => it.role is not :hedge | :worn and not it.is_among(words_between_years)
  ) else return false
  from_year = tokens.all[year_at..at]
  is_year(from_year[0])
    and (from_year.any(could_be_link)
      or (from_year.any(is_before_tie) and not from_year.any(it => it.is_among(in_words))))
}

// The "ż." of "45 r. ż.", but not that of "ż. l. 70", which begins another age.
fn says_of_life(tokens: Tokens, at: Int) -> Bool {
  token = tokens.at(at)
  is_life_word(token)
    and not (token.is_among(two_way_words) and unit_after(tokens, at + 1) is not none)
}
