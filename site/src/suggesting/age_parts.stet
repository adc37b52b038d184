// Finds how far the words of an age run, whether or not they can be read.
import ../dates/ages { Unit }
import ../reading/vocabulary {
  age_announcers, age_openers, amount_hedges, and_words, calendar_day_units, english_age_words,
  hedges, leading_hedges, links, lived_to_stem, lived_words, sum_words, unit_named,
}
import ../reading/words { could_begin }
import ./amounts { is_life_word, is_short_number, is_suffix, is_year, unit_after }
import ./date_parts { date_part_from }
import ./roles { could_be_unit }
import ./tokens { Stretch, Token, Tokens }

// What's been seen of an age. `last` is the last token that's surely part of it, and
// `unit` is the last one that's legible.
data Scan { first: Int, last: Int, numbers: Int = 0, units: Int = 0, unit: Unit? = none }

pub fn age_from(tokens: Tokens, first: Int) -> Stretch? {
  if tokens.at(first).is_among(links) { return none }

  // The first of "Żyła żył lat 70" is a surname.
  if tokens.at(first).role == :lived and tokens.at(first + 1).role == :lived { return none }

  // The last word of "dożył sędziwego wieku" doesn't begin an age on the next line.
  is_last_word = is_life_word(tokens.at(first)) and tokens.begins_line(first + 1)
  if is_last_word and tokens.at(first - 2).is_among(lived_to_stem) { return none }
  var scan = Scan { first, last: first - 1 }, age: Stretch? = none
  for at in first..tokens.all.size {
    if at <= scan.last { continue }
    if scan.meets_date(tokens, at) { break }
    if scan.meets_another(tokens, at) { break }
    if not scan.add(tokens, at) {
      if tokens.at(at).is_known_name { break }
      if not scan.add_unknown(tokens, at) and not scan.passes(tokens, at) { break }
    }

    if scan.last >= at and scan.numbers > 0 and scan.units > 0 {
      age = Stretch { first, last: scan.last }
    }
  }

  age
}

fn Scan.is_whole(self) -> Bool { @numbers > 0 and @numbers == @units }

fn opens_age(token: Token) -> Bool { token.role == :lived or token.is_among(age_openers) }

// Returns false if the token isn't one that an age is made of.
fn Scan.add(edit self, tokens: Tokens, at: Int) -> Bool {
  (before, token, after) = (tokens.at(at - 1), tokens.at(at), tokens.at(at + 1))

  // The worn word in "po d?ugiej chorobie" is no part of an age.
  is_in_sentence = after.role == :plain and after.line == token.line
  is_hedged = before.role == :hedge and not (before.is_among(leading_hedges) and is_in_sentence)
  follows_on = at == @last + 1 or before.is_among(links) or is_hedged
  match token.role {
    :number if is_year(token) and token.has_digit() => return false
    :number => @numbers += 1
    :spelled => if before.role != :spelled { @numbers += 1 }
    :unit => {
      @units += 1
      @unit = unit_named(token.term).map(((unit, _)) => unit)

      // Without a number, the "D." on a new line is more likely to be that of "D.O.M.".
      if @units > @numbers and token.term.size == 1 and tokens.begins_line(at) { return true }
    }
    :worn if @units == 0 and could_be_unit(token.term) and not opens_age(after) => @units = 1
    :worn if follows_on => {}
    :hedge if @ends_with_hedge(tokens, at) => {}
    else => {
      opens_line = tokens.begins_line(at) and after.line == token.line and after.role == :unit
      if not is_suffix(tokens, at) and not (is_life_word(token) and follows_on and not opens_line) {
        return false
      }
    }
  }

  @last = at
  true
}

fn is_count(token: Token) -> Bool { is_short_number(token) or token.role == :spelled }

fn follows_count(tokens: Tokens, at: Int) -> Bool {
  is_count(tokens.at(at - 1)) or is_suffix(tokens, at - 1)
}

fn is_unknown(token: Token) -> Bool {
  token.role == :plain and token.is_word() and not token.is_among(links) and not opens_age(token)
}

// Takes a word that isn't known, and all up to the next amount's unit, as in "2 latka i 3 dni". Or
// else it may be the last unit, as in "2 lata i 3 niedziele". Returns false if it's neither.
fn Scan.add_unknown(edit self, tokens: Tokens, at: Int) -> Bool {
  if not is_unknown(tokens.at(at)) { return false }
  has_begun = @numbers > 0 or @unit == :year or tokens.all[@first..at].any(announces_age)
  may_go_on = if has_begun {
    not @is_whole() or not tokens.begins_line(at) or tokens.at(at - 1).is_among(links)
  } else {
    at == @first and tokens.at(at + 1).is_among(sum_words) and not is_unknown(tokens.at(at + 2))
  }

  is_last_unit = 0 < @units < @numbers and follows_count(tokens, at) and not tokens.begins_line(at)
  if may_go_on and @unit_beyond(tokens, at) is some(unit_at) {
    @last = unit_at
    @unit = unit_named(tokens.at(unit_at).term).map(((unit, _)) => unit)
  } else if is_last_unit {
    @last = at
  } else {
    return false
  }

  // Every amount so far is complete, unless this unit comes before its number.
  is_waiting = not follows_count(tokens, @last) and is_count(tokens.at(@last + 1))
  @units += 1
  @numbers = if is_waiting { @units - 1 } else { @units }
  true
}

// This is enough to reach the last unit of "2 latka i 3 mce i 2 niedziele i 5 dni".
const longest_reach = 12

// Where the next unit is, past at most two unknown words in a row, if the age goes on to it. That
// takes a smaller unit, or a link after an unfinished amount, as in "2 latka lub 3 lata".
fn Scan.unit_beyond(self, tokens: Tokens, from: Int) -> Int? {
  var unknown = 0, is_joined = false
  for at in from..min(from + longest_reach, tokens.all.size) {
    token = tokens.at(at)
    unknown = if is_unknown(token) { unknown + 1 } else { 0 }
    if unknown > 2 or token.is_known_name { return none }
    is_worn_after_count =
      token.role == :worn and follows_count(tokens, at) and could_be_unit(token.term)
    if token.role == :unit or is_worn_after_count {
      is_smaller =
        unit_named(token.term) is not some((unit, _)) or Int(unit) > Int(@unit else :year)
      if (is_smaller or is_joined) and is_of_amount(tokens, at) { return at }
      return none
    }

    if token.is_among(links) {
      is_joined = @numbers != @units
    } else if unknown == 0 and not is_count(token) and token.role is not :hedge | :worn {
      return none
    }
  }

  none
}

// Whether a unit counts something, which the "D." of "D.O.M." and the "dnia" of a date don't.
fn is_of_amount(tokens: Tokens, unit_at: Int) -> Bool {
  is_counted = follows_count(tokens, unit_at)
    or is_count(tokens.at(unit_at + 1))
    or tokens.at(unit_at - 1).is_among(links)
  is_counted
    and not [unit_at - 1, unit_at].any(
      at => date_part_from(tokens, at) is some(date) and date.is_sure(tokens)
    )
}

// The "przeszło" that ends a line in "żył lat 70 przeszło" isn't for a date on the next.
fn Scan.ends_with_hedge(self, tokens: Tokens, at: Int) -> Bool {
  @is_whole()
    and tokens.at(at).is_among(amount_hedges)
    and not tokens.begins_line(at)
    and tokens.begins_line(at + 1)
}

// Whether the age may go on after a word that it wouldn't end with.
fn Scan.passes(self, tokens: Tokens, at: Int) -> Bool {
  (before, token) = (tokens.at(at - 1), tokens.at(at))
  if opens_age(token) {
    if @is_whole() or before.is_among(links) { return true }
    return at == @first or @last < @first or (@units == 0 and is_worn_opening(tokens, @last))
  }

  if token.role == :died { return @is_whole() and token.is_word() }
  token.role is :hedge | :worn
    or is_life_word(token)
    or token.is_among(links)
    or (at > @first and token.is_among(english_age_words))
    or (token.role == :plain and token.is_word() and @bridges(tokens, at))
}

// The "???" of "??? w 70 roku" may have been "żył", unless it's a date, or a name on another line.
fn is_worn_opening(tokens: Tokens, at: Int) -> Bool {
  (token, after) = (tokens.at(at), tokens.at(at + 1))
  if token.has_digit() or not token.term.has('?') { return false }
  if token.role == :worn {
    return after.line == token.line or could_begin(token.term, "{hedges} {lived_words}")
  }

  not tokens.at(at - 1).is_sign() and (after.line == token.line or after.role != :lived)
}

// A word or two that aren't known may stand inside an age, as in "żył zaledwie 3 dni".
fn Scan.bridges(self, tokens: Tokens, at: Int) -> Bool {
  next_at = tokens.skip(at, it => it.role == :plain and not opens_age(it))
  next = tokens.at(next_at)
  if next_at > at + 2 or next.line != tokens.at(at).line { return false }
  if not is_short_number(next) and next.role is not :spelled | :unit | :hedge { return false }
  if @numbers > 0 and @units > 0 { return tokens.at(at - 1).is_among(links) }
  tokens.all[@first..at].any(announces_age) or (at > @first and next.role == :spelled)
}

fn announces_age(token: Token) -> Bool { token.role == :lived or token.is_among(age_announcers) }

// Whether a date begins here, as it does at the "dnia" of "żył lat 70 dnia 3 V 1912".
fn Scan.meets_date(self, tokens: Tokens, at: Int) -> Bool {
  token = tokens.at(at)
  if token.role is not :number | :spelled | :unit | :worn { return false }
  is_due = @numbers > @units and unit_after(tokens, at) is not none
  if is_due and not token.is_among(calendar_day_units) { return false }
  date = date_part_from(tokens, at) else return false
  if not date.is_sure(tokens) { return false }

  // A unit keeps the number that it's waiting for, unless a full date needs it.
  is_full = date.is_full(tokens)
  if @units > @numbers { return is_full and tokens.begins_line(at) }

  // A year by itself doesn't take the end of "lat 70 lub 71" or "lat 70 i p?ł" for its month.
  is_tied = tokens.at(date.stretch.last).line != token.line or tokens.at(at - 1).is_among(links)
  is_full or is_year(token) or not is_tied
}

// Whether another age begins here, or a stray number. One with a smaller unit is more of this one.
fn Scan.meets_another(self, tokens: Tokens, at: Int) -> Bool {
  (last, token) = (tokens.at(@last), tokens.at(at))
  if not @is_whole() or token.role is not :number | :spelled | :unit { return false }
  between = tokens.all[@last + 1..at]
  if between.any(it => it.is_among(links) and not it.is_among(and_words)) { return false }
  if between.all(it => it.is_among(links) or it.role == :hedge) {
    is_tied = between.any(it => it.is_among(links))
      or last.is_before_dash()
      or (token.role == :number and not token.has_digit())
      or (last.role == :spelled and token.role == :spelled)
    if is_tied or token.line == last.line { return false }
  }

  next_at = unit_after(tokens, at) else @unit_beyond(tokens, at) else return true
  (next_unit, _) = unit_named(tokens.at(next_at).term) else return false
  @unit is some(unit) and Int(next_unit) <= Int(unit)
}
