// Reads a carved age, such as "w 7? roku życia", into every age that it could be.
import ../dates/ages { Age, Period }
import ../dates/day_set
import ./age_phrase { Amount, Phrase }
import ./worn

// `meaning` tells the volunteer how the age was understood.
pub data AgeReading { ages: List<Age>, meaning: Text }

// This makes "70?" unreadable, where the question mark surely means doubt and not a third digit.
const most_years = 199

// An age with more readings than this is left unread, since combining them would stall the page.
const most_readings = 100

pub fn read_age(text: Str) -> AgeReading? {
  phrase = try age_phrase.phrase_of(text)
  smallest = try phrase.amounts.last()
  runs = day_set.runs_of(counts(smallest).filter(count => count > 0 or phrase.counting != :running))

  var starts: List<Period> = [Period {}]
  for amount in phrase.amounts[..phrase.amounts.size - 1] {
    starts =
      starts.flat_map(start => counts(amount).map(count => start.plus(u16(count), amount.unit)))
    if starts.size * max(runs.size, 1) > most_readings { return none }
  }

  ages = starts.flat_map(
    start => runs.map(
      run => Age.counted(start, u16(run.first), u16(run.last), smallest.unit, phrase.counting)
    )
  )
  if ages.is_empty() { none } else { AgeReading { ages, meaning: meaning(phrase) } }
}

fn counts(amount: Amount) -> List<Int> {
  worn.readings(amount.digits).filter(count => amount.unit != :year or count <= most_years)
}

fn meaning(phrase: Phrase) -> Text {
  first = phrase.amounts[0]
  lived = phrase.amounts.map(in_full).join(" and ")
  begun = "the {ordinal(first.digits)} {first.unit.name}"
  counted = match phrase.counting {
    :completed => "Lived {lived}."
    :running => "Died in {begun}, before completing it."
    :either => "Lived {lived}, or died in {begun}. These words don't say which, so both count."
  }

  worn_amounts = phrase.amounts.filter(amount => amount.digits.has('?'))
  counted
    + worn_amounts
      .map(amount => " {amount.digits} could be {worn.number_choices(counts(amount))}.")
      .join("")
}

fn in_full(amount: Amount) -> Text {
  "{amount.digits} full {amount.unit.name}{if amount.digits == "1" { "" } else { "s" }}"
}

fn ordinal(digits: Str) -> Text {
  is_teen = digits.size >= 2 and digits[digits.size - 2] == '1'
  match digits.last_bytes(1) {
    "1" if not is_teen => "{digits}st"
    "2" if not is_teen => "{digits}nd"
    "3" if not is_teen => "{digits}rd"
    else => "{digits}th"
  }
}
