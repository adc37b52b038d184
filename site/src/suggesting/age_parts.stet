// Finds how far the words of an age run, whether or not they can be read.
import ../reading/vocabulary {
  amount_hedges, and_words, calendar_day_units, english_age_words, hedges, leading_hedges, links,
  lived_words,
}
import ../reading/words { could_begin }
import ./age_so_far { AgeSoFar }
import ./amounts { ends_numberless_age, is_life_word, is_suffix, is_year, opens_age, unit_after }
import ./date_parts { date_part_from }
import ./roles { could_be_unit }
import ./tokens { Stretch, Tokens }
import ./unknown_words { add_unread_amount, is_aside, unit_beyond }

// The age that begins at `first`. Each word is taken, or passed over in case a later one is taken,
// until a date, another age or a word that's no part of an age ends it.
pub fn age_from(tokens: Tokens, first: Int) -> Stretch? {
  if not can_begin_age(tokens, first) { return none }
  var age = AgeSoFar { first, last: first - 1 }, found: Stretch? = none
  for at in first..tokens.all.size {
    if at <= age.last { continue }
    if meets_date(age, tokens, at) or meets_another(age, tokens, at) { break }
    if not add_known(edit age, tokens, at) {
      if tokens.at(at).is_known_name { break }
      if not add_unread_amount(edit age, tokens, at) and not passes(age, tokens, at) { break }
    }

    if age.last >= at and age.has_amount { found = Stretch { first, last: age.last } }
  }

  found
}

// A word that could be an age's doesn't begin one if it belongs to what's before it.
fn can_begin_age(tokens: Tokens, at: Int) -> Bool {
  token = tokens.at(at)

  // The first of "Żyła żył lat 70" is a surname.
  is_surname = token.role == :lived and tokens.at(at + 1).role == :lived
  not is_surname and not token.is_among(links) and not ends_numberless_age(tokens, at)
}

// Returns false if the token isn't one that an age is made of.
fn add_known(edit age: AgeSoFar, tokens: Tokens, at: Int) -> Bool {
  (before, token, after) = (tokens.at(at - 1), tokens.at(at), tokens.at(at + 1))

  // The worn word in "po d?ugiej chorobie" is no part of an age.
  is_in_sentence = after.role == :plain and after.line == token.line
  is_hedged = before.role == :hedge and not (before.is_among(leading_hedges) and is_in_sentence)
  follows_on = at == age.last + 1 or before.is_among(links) or is_hedged
  match token.role {
    :number if is_year(token) and token.has_digit() => return false
    :number => age.count_number()
    :spelled => if before.role != :spelled { age.count_number() }
    :unit => {
      age.count_unit()
      age.unit = token.unit()

      // Without a number, the "D." on a new line is more likely to be that of "D.O.M.".
      if age.spare_units > 0 and token.term.size == 1 and tokens.begins_line(at) { return true }
    }
    :worn if not age.has_unit() and could_be_unit(token.term) and not opens_age(after) =>
      age.count_unit()
    :worn if follows_on => {}
    :hedge if ends_with_hedge(age, tokens, at) => {}
    else => {
      opens_line = tokens.begins_line(at) and after.line == token.line and after.role == :unit
      if not is_suffix(tokens, at) and not (is_life_word(token) and follows_on and not opens_line) {
        return false
      }
    }
  }

  age.last = at
  true
}

// The "przeszło" that ends a line in "żył lat 70 przeszło" isn't for a date on the next.
fn ends_with_hedge(age: AgeSoFar, tokens: Tokens, at: Int) -> Bool {
  age.is_whole()
    and tokens.at(at).is_among(amount_hedges)
    and not tokens.begins_line(at)
    and tokens.begins_line(at + 1)
}

// Whether the age may go on after a word that it wouldn't end with.
fn passes(age: AgeSoFar, tokens: Tokens, at: Int) -> Bool {
  (before, token) = (tokens.at(at - 1), tokens.at(at))
  if opens_age(token) {
    if age.is_whole() or before.is_among(links) { return true }
    return at == age.first
      or age.last < age.first
      or (not age.has_unit() and is_worn_opening(tokens, age.last))
  }

  if token.role == :died { return age.is_whole() and token.is_word() }
  token.role is :hedge | :worn
    or is_life_word(token)
    or token.is_among(links)
    or (at > age.first and token.is_among(english_age_words))
    or is_aside(age, tokens, at)
}

// The "???" of "??? w 70 roku" may have been "żył", unless it's a date, or a name on another line.
fn is_worn_opening(tokens: Tokens, at: Int) -> Bool {
  (token, after) = (tokens.at(at), tokens.at(at + 1))
  if token.has_digit() or not token.term.has('?') { return false }
  if token.role == :worn {
    return after.line == token.line or could_begin(token.term, "{hedges} {lived_words}")
  }

  not tokens.at(at - 1).is_sign() and (after.line == token.line or after.role != :lived)
}

// Whether a date begins here, as it does at the "dnia" of "żył lat 70 dnia 3 V 1912".
fn meets_date(age: AgeSoFar, tokens: Tokens, at: Int) -> Bool {
  token = tokens.at(at)
  if token.role is not :number | :spelled | :unit | :worn { return false }
  is_due = age.spare_numbers > 0 and unit_after(tokens, at) is not none
  if is_due and not token.is_among(calendar_day_units) { return false }
  date = date_part_from(tokens, at) else return false
  if not date.is_sure(tokens) { return false }

  // A unit keeps the number that it's waiting for, unless a full date needs it.
  is_full = date.is_full(tokens)
  if age.spare_units > 0 { return is_full and tokens.begins_line(at) }

  // A year by itself doesn't take the end of "lat 70 lub 71" or "lat 70 i p?ł" for its month.
  is_tied = tokens.at(date.stretch.last).line != token.line or tokens.at(at - 1).is_among(links)
  is_full or is_year(token) or not is_tied
}

// Whether another age begins here, or a stray number. One with a smaller unit is more of this one.
fn meets_another(age: AgeSoFar, tokens: Tokens, at: Int) -> Bool {
  (last, token) = (tokens.at(age.last), tokens.at(at))
  if not age.is_whole() or token.role is not :number | :spelled | :unit { return false }
  between = tokens.all[age.last + 1..at]
  if between.any(it => it.is_among(links) and not it.is_among(and_words)) { return false }
  if between.all(it => it.is_among(links) or it.role == :hedge) {
    is_tied = between.any(it => it.is_among(links))
      or last.is_before_dash()
      or (token.role == :number and not token.has_digit())
      or (last.role == :spelled and token.role == :spelled)
    if is_tied or token.line == last.line { return false }
  }

  next_at = unit_after(tokens, at) else unit_beyond(age, tokens, at) else return true
  next_unit = tokens.at(next_at).unit() else return false
  age.unit is some(unit) and not next_unit.is_smaller_than(unit)
}
