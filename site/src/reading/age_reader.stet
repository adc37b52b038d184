// Reads a carved age, such as "w 7? roku życia", into every age that it could be.
import ../dates/ages { Age, Counting, Life, Period, Unit }
import ../dates/day_set { Span }
import ./age_phrase { AgePhrase, Amount }
import ./worn { could_be }

// `meaning` tells the volunteer how the age was understood.
pub data AgeReading { ages: List<Age>, meaning: Text }

// This makes "70?" unreadable, where the question mark surely means doubt and not a third digit.
const most_years = 199

// An age with more readings than this is left unread, since combining them would stall the page.
const most_readings = 100

pub fn read_age(text: Str) -> AgeReading? {
  phrase = try age_phrase.phrase_of(text)
  AgeReading { ages: try ages_for(phrase), meaning: meaning(phrase) }
}

fn ages_for(phrase: AgePhrase) -> List<Age>? {
  // Whichever digits were worn off an age in one unit, the age that was carved is kept.
  claim if phrase.amounts is [amount] {
    every count: u16 {
      if count > 0 and could_be(amount.digits, count) and (amount.unit != :year or count < 200) {
        result is some(ages) and covers(ages, Period {}, count, amount.unit, phrase.counting)
      }
    }
  }

  smallest = try phrase.amounts.last()
  runs = day_set.runs_of(counts(smallest).filter(count => count > 0 or phrase.counting != :running))
  starts = try periods_for(phrase.amounts[..phrase.amounts.size - 1], max(runs.size, 1))
  ages = starts.flat_map(start => ages_after(start, runs, smallest.unit, phrase.counting))
  prove if phrase.amounts.size == 1 {
    ages == ages_after(Period {}, runs, smallest.unit, phrase.counting)
  }

  if ages.is_empty() { none } else { ages }
}

// Everything that the larger amounts could add up to, unless that makes too many readings.
fn periods_for(amounts: [Amount], readings_each: Int) -> List<Period>? {
  claim if amounts.is_empty() { result is some(periods) and periods == [Period {}] }

  var periods: List<Period> = [Period {}]
  for amount in amounts {
    periods =
      periods.flat_map(start => counts(amount).map(count => start.plus(u16(count), amount.unit)))
    if periods.size * readings_each > most_readings { return none }
  }

  periods
}

// Whether these ages allow every life that this one count would, if it were legible.
spec fn covers(ages: [Age], start: Period, count: u16, unit: Unit, counting: Counting) -> Bool {
  opaque
  not ages.is_empty() and every life: Life {
    if Age.counted(start, count, count, unit, counting).allows(life) {
      ages.any(age => age.allows(life))
    }
  }
}

fn ages_after(start: Period, runs: [Span], unit: Unit, counting: Counting) -> List<Age> {
  claim every count: u16 {
    if runs.any(run => run.first <= count <= run.last) {
      covers(result, start, count, unit, counting)
    }
  } by {
    if runs.first_where(run => run.first <= count <= run.last) is some(run) {
      ages.runs_keep_their_counts(start, u16(run.first), u16(run.last), count, unit, counting)
    }
  }

  runs.map(run => Age.counted(start, u16(run.first), u16(run.last), unit, counting))
}

fn counts(amount: Amount) -> List<Int> {
  worn.readings(amount.digits).filter(count => amount.unit != :year or count <= most_years)
}

fn meaning(phrase: AgePhrase) -> Text {
  first = phrase.amounts[0]
  lived = phrase.amounts.map(in_full).join(" and ")
  begun = "the {ordinal(first.digits)} {first.unit.name}"
  counted = match phrase.counting {
    :completed => "Lived {lived}."
    :running => "Died in {begun}, before completing it."
    :either => "Lived {lived}, or died in {begun}. These words don't say which, so both count."
  }

  worn_amounts = phrase.amounts.filter(amount => amount.digits.has('?'))
  counted
    + worn_amounts
      .map(amount => " {amount.digits} could be {worn.number_choices(counts(amount))}.")
      .join("")
}

fn in_full(amount: Amount) -> Text {
  "{amount.digits} full {amount.unit.name}{if amount.digits == "1" { "" } else { "s" }}"
}

fn ordinal(digits: Str) -> Text {
  is_teen = digits.size >= 2 and digits[digits.size - 2] == '1'
  match digits.last_bytes(1) {
    "1" if not is_teen => "{digits}st"
    "2" if not is_teen => "{digits}nd"
    "3" if not is_teen => "{digits}rd"
    else => "{digits}th"
  }
}
