// The two ways that an age goes on past a word that isn't known. Each takes ages that the other
// would cut short, and each has its own evidence that the age goes on.
//
// - The word may be a number or a unit, as in "żyła 2 latka i 3 miesiące". Then the amounts can't
//   be counted, so the evidence is a smaller unit further on, even on another line.
// - It may be an aside, as in "żył zaledwie 20 lat" and "lat 70 lub może 71". No smaller unit
//   follows those, so the evidence is that the age is unfinished, and goes on within the line.
import ../reading/vocabulary { age_announcers, links, sum_words }
import ./age_so_far { AgeSoFar }
import ./amounts { follows_count, is_count, opens_age }
import ./date_parts { date_part_from }
import ./roles { could_be_unit }
import ./tokens { Token, Tokens }

const most_unknown_in_a_row = 2

// This is enough to reach the last unit of "2 latka i 3 mce i 2 niedziele i 5 dni".
const longest_reach = 12

// Takes a word that may be a number or a unit, and all up to the next amount's unit. Or else it may
// be the last unit itself, as in "2 lata i 3 niedziele". Returns false if it's neither.
pub fn add_unread_amount(edit age: AgeSoFar, tokens: Tokens, at: Int) -> Bool {
  if not is_unknown(tokens.at(at)) { return false }
  if may_go_on(age, tokens, at) and unit_beyond(age, tokens, at) is some(unit_at) {
    age.skip_to_unit(unit_at, is_before_number(tokens, unit_at))
    age.unit = tokens.at(unit_at).unit()
    return true
  }

  is_last_unit = age.has_amount
    and age.spare_numbers > 0
    and follows_count(tokens, at)
    and not tokens.begins_line(at)
  if is_last_unit { age.skip_to_unit(at, is_before_number: false) }
  is_last_unit
}

fn may_go_on(age: AgeSoFar, tokens: Tokens, at: Int) -> Bool {
  has_begun = age.has_number() or age.unit == :year or is_announced(age, tokens, at)

  // A word that begins a line after a whole age is something else, unless a link leads to it.
  if has_begun {
    return not age.is_whole() or not tokens.begins_line(at) or tokens.at(at - 1).is_among(links)
  }

  // It may begin the age, as in "roczek i 3 miesiące", but not in "synek i brat".
  at == age.first and tokens.at(at + 1).is_among(sum_words) and not is_unknown(tokens.at(at + 2))
}

// Where the next unit is, if the age goes on to it. That takes a smaller unit, or a link after an
// unfinished amount, as in "2 latka lub 3 lata".
pub fn unit_beyond(age: AgeSoFar, tokens: Tokens, from: Int) -> Int? {
  var unknown = 0, is_joined = false
  for at in from..min(from + longest_reach, tokens.all.size) {
    token = tokens.at(at)
    unknown = if is_unknown(token) { unknown + 1 } else { 0 }
    if unknown > most_unknown_in_a_row or token.is_known_name { return none }
    could_be_worn_unit =
      token.role == :worn and follows_count(tokens, at) and could_be_unit(token.term)
    if token.role == :unit or could_be_worn_unit {
      could_be_smaller = token.unit() is not some(unit) or unit.is_smaller_than(age.unit else :year)
      if (could_be_smaller or is_joined) and is_of_amount(tokens, at) { return at }
      return none
    }

    if token.is_among(links) {
      is_joined = age.is_waiting()
    } else if unknown == 0 and not is_count(token) and token.role is not :hedge | :worn {
      return none
    }
  }

  none
}

// Whether a unit counts something, which the "D." of "D.O.M." and the "dnia" of a date don't.
fn is_of_amount(tokens: Tokens, unit_at: Int) -> Bool {
  is_counted = follows_count(tokens, unit_at)
    or is_count(tokens.at(unit_at + 1))
    or tokens.at(unit_at - 1).is_among(links)
  is_counted
    and not [unit_at - 1, unit_at].any(
      at => date_part_from(tokens, at) is some(date) and date.is_sure(tokens)
    )
}

fn is_before_number(tokens: Tokens, unit_at: Int) -> Bool {
  not follows_count(tokens, unit_at) and is_count(tokens.at(unit_at + 1))
}

// Whether a word is an aside. It's only passed over, so it's in the age if what follows it is.
pub fn is_aside(age: AgeSoFar, tokens: Tokens, at: Int) -> Bool {
  token = tokens.at(at)
  if token.role != :plain or not token.is_word() { return false }
  next_at = tokens.skip(at, it => it.role == :plain and not opens_age(it))
  next = tokens.at(next_at)
  if next_at - at > most_unknown_in_a_row or next.line != token.line { return false }
  if not is_count(next) and next.role is not :unit | :hedge { return false }
  if age.has_amount { return tokens.at(at - 1).is_among(links) }

  // A number in words may begin in an old spelling, as in "w dwudziestem trzecim roku".
  is_announced(age, tokens, at) or (at > age.first and next.role == :spelled)
}

fn is_unknown(token: Token) -> Bool {
  token.role == :plain and token.is_word() and not token.is_among(links) and not opens_age(token)
}

// Whether a word such as "żył" comes before `at` in this age.
fn is_announced(age: AgeSoFar, tokens: Tokens, at: Int) -> Bool {
  tokens.all[age.first..at].any(it => it.role == :lived or it.is_among(age_announcers))
}
