// What an age says about the time between a birth and a death.
import ./calendar { Custom, Date, Day, anniversary, date_of }
import ./day_set { Span }

// One way that things could really have been.
pub data Life { birth: Day, death: Day, custom: Custom }

// The months are counted from the birth, and then the days.
pub data Period { months: u16 = 0, days: u16 = 0 }

pub fn Life.lasted(self, period: Period) -> Bool {
  anniversary(@birth, period.months, @custom) + period.days <= @death
}

// Someone died at least as old as `from`, and younger than `until`.
pub data Age { from: Period, until: Period }

pub fn Age.allows(self, life: Life) -> Bool { life.lasted(@from) and not life.lasted(@until) }

// From the largest to the smallest.
pub table Unit | months: u16 | days: u16 {
  year         | 12          | 0
  month        | 1           | 0
  week         | 0           | 7
  day          | 0           | 1
}

pub fn Unit.is_smaller_than(self, other: Unit) -> Bool { Int(self) > Int(other) }

pub fn Period.plus(self, count: u16, unit: Unit) -> Period {
  Period { months: @months + count * unit.months, days: @days + count * unit.days }
}

pub type Counting =
  | completed  // "Lived 70 years" is after the 70th birthday.
  | running    // "In the 70th year" is before it.
  | either     // A bare "70" could mean both.

// The age of someone who lived for `before`, and then for anything from `least` to `most` units.
pub fn Age.counted(before: Period, least: u16, most: u16, unit: Unit, counting: Counting) -> Age {
  from = if counting == :completed or least == 0 { least } else { least - 1 }
  until = if counting == :running { most } else { most + 1 }
  Age { from: before.plus(from, unit), until: before.plus(until, unit) }
}

// A run of counts, such as the 70 to 79 of "7?", allows whatever any one of them does.
pub proof fn runs_keep_their_counts(
  before: Period,
  least: u16,
  most: u16,
  count: u16,
  unit: Unit,
  counting: Counting,
) {
  require least <= count <= most
  claim every life: Life {
    if Age.counted(before, count, count, unit, counting) returns one
        and Age.counted(before, least, most, unit, counting) returns run
        and one.allows(life) {
      run.allows(life)
    }
  }
}

// How many birthdays someone had, worked out as one would on paper.
spec fn birthdays(born: Date, died: Date) -> Int {
  died.year - born.year - (if (died.month, died.day) < (born.month, born.day) { 1 } else { 0 })
}

// Someone who lived 70 years had 70 birthdays, and someone who died in their 70th year had 69.
pub proof fn years_are_birthdays(life: Life, count: u8, counting: Counting) {
  (born, died) = (date_of(life.birth), date_of(life.death))

  require (born.month, born.day) != (2, 29), 1 <= count < 200

  claim Age.counted(Period {}, count, count, :year, counting).allows(life) == match counting {
    :completed => birthdays(born, died) == count
    :running => birthdays(born, died) == count - 1
    :either => count - 1 <= birthdays(born, died) <= count
  }

  calendar.birthdays_go_by_date(life.birth, life.death, count - 1, life.custom)
  calendar.birthdays_go_by_date(life.birth, life.death, count, life.custom)
  calendar.birthdays_go_by_date(life.birth, life.death, count + 1, life.custom)
}

// When someone who was born in this span could have died.
pub fn Age.deaths_for(self, births: Span) -> Span {
  claim every life: Life {
    if @allows(life) and births.has(life.birth) { result.has(life.death) }
  } by {
    calendar.anniversaries_are_in_order(births.first, life.birth, @from.months, :last_day)
    calendar.anniversaries_are_in_order(life.birth, births.last, @until.months, :day_after)
  }

  Span {
    first: anniversary(births.first, @from.months, :last_day) + @from.days,
    last: anniversary(births.last, @until.months, :day_after) + @until.days - 1,
  }
}

// When someone who died in this span could have been born.
pub fn Age.births_for(self, deaths: Span) -> Span {
  claim every life: Life {
    if @allows(life) and deaths.has(life.death) { result.has(life.birth) }
  } by {
    calendar.counting_back(life.birth, deaths.first - @until.days, @until.months)
    calendar.counting_back(life.birth, deaths.last - @from.days + 1, @from.months)
  }

  Span {
    first: anniversary(deaths.first - @until.days, -i32(@until.months), :last_day) + 1,
    last: anniversary(deaths.last - @from.days + 1, -i32(@from.months), :day_after) - 1,
  }
}

// An age that holds whenever both of these do, or none if they can't both hold.
pub fn Age.overlap(self, other: Age) -> Age? {
  claim every life: Life {
    if @allows(life) and other.allows(life) { result is some(both) and both.allows(life) }
  }

  from = if @from.average_hours() > other.from.average_hours() { @from } else { other.from }
  until = if @until.average_hours() < other.until.average_hours() { @until } else { other.until }
  if from.always_covers(until) { none } else { Age { from, until } }
}

fn Period.average_hours(self) -> Int { Int(@months) * 730 + Int(@days) * 24 }

// Whether this is at least as long as the other, however long the months happen to be.
fn Period.always_covers(self, other: Period) -> Bool {
  claim every life: Life {
    if result and life.lasted(self) { life.lasted(other) }
  } by {
    calendar.anniversaries_are_apart(life.birth, other.months, @months, life.custom)
    calendar.anniversaries_are_apart(life.birth, @months, other.months, life.custom)
  }

  extra_months = Int(@months) - other.months
  min(28 * extra_months, 31 * extra_months) + @days >= other.days
}
