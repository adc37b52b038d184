// Combines one person's clues into the days on which they could have been born and have died.
import ./ages { Age, Life, Period }
import ./calendar
import ./day_set { DaySet, Span }

// A worn age such as "?5" has several readings, and any one of them may be the true one.
pub type Clue = born(DaySet) | died(DaySet) | aged(List<Age>)

// From the year 0 to the year 3000, which is centuries more than any carved date and age can reach.
pub const all_time = Span { first: 0, last: calendar.day_of(3000, 1, 1) }

// No longest life is assumed, since that would be a guess.
const any_age = Age { from: Period {}, until: Period { months: 5000 * 12 } }

pub spec fn Clue.allows(self, life: Life) -> Bool {
  match self {
    :born(days) => days.has(life.birth)
    :died(days) => days.has(life.death)
    :aged(readings) => readings.any(age => age.allows(life))
  }
}

pub spec fn all_allow(clues: [Clue], life: Life) -> Bool {
  all_time.first <= life.birth <= life.death <= all_time.last
    and every clue in clues { clue.allows(life) }
}

pub data Lifespan { births: DaySet, deaths: DaySet }

pub fn Lifespan.has(self, life: Life) -> Bool {
  @births.has(life.birth) and @deaths.has(life.death)
}

pub fn narrow(clues: [Clue]) -> Lifespan {
  // No date that the clues allow is left out.
  claim every life: Life {
    if all_allow(clues, life) { result.has(life) }
  }

  // Nobody has a birth but no death, or a death but no birth.
  claim result.births.is_empty() == result.deaths.is_empty()

  var found = carved_dates(clues).at_any_age(possible_ages(clues))
  if clues.count(clue => clue is :aged(_)) <= 1 { return found }

  // Whether 2 months or 61 days is longer depends on the dates, so each age is applied again.
  for clue in clues {
    if clue is :aged(readings) { found = found.at_any_age(readings) }
  }

  found
}

fn Lifespan.at_any_age(self, ages: [Age]) -> Lifespan {
  claim every life: Life {
    if @has(life) and ages.any(age => age.allows(life)) { result.has(life) }
  }

  claim result.births.is_empty() == result.deaths.is_empty()

  any_of(ages.map(age => @at_age(age)))
}

fn any_of(options: [Lifespan]) -> Lifespan {
  claim every life: Life {
    if options.any(option => option.has(life)) { result.has(life) }
  }

  claim result.births.is_empty() == options.all(option => option.births.is_empty())
  claim result.deaths.is_empty() == options.all(option => option.deaths.is_empty())

  Lifespan {
    births: DaySet.of(options.flat_map(option => option.births.spans)),
    deaths: DaySet.of(options.flat_map(option => option.deaths.spans)),
  }
}

fn carved_dates(clues: [Clue]) -> Lifespan {
  claim every life: Life {
    if all_allow(clues, life) { result.has(life) }
  }

  var carved = Lifespan { births: DaySet.of([all_time]), deaths: DaySet.of([all_time]) }
  for clue in clues {
    match clue {
      :born(days) => carved.births = carved.births.intersection(days)
      :died(days) => carved.deaths = carved.deaths.intersection(days)
      :aged(_) => {}
    }
  }

  carved
}

fn possible_ages(clues: [Clue]) -> List<Age> {
  claim every life: Life {
    if all_allow(clues, life) { result.any(age => age.allows(life)) }
  }

  var possible: List<Age> = [any_age]

  for clue in clues {
    if clue is :aged(readings) { possible = overlaps(possible, readings) }
  }

  possible
}

fn overlaps(these: [Age], those: [Age]) -> List<Age> {
  claim every life: Life {
    if these.any(age => age.allows(life)) and those.any(age => age.allows(life)) {
      result.any(age => age.allows(life))
    }
  }

  these.flat_map(this => those.filter_map(that => this.overlap(that)))
}

// Keeps the births that have a death at this age, and then the deaths that have such a birth.
fn Lifespan.at_age(self, age: Age) -> Lifespan {
  claim every life: Life {
    if @has(life) and age.allows(life) { result.has(life) }
  }

  claim result.births.is_empty() == result.deaths.is_empty()

  births = @births.intersection(DaySet.of(@deaths.spans.map(span => age.births_for(span))))
  deaths = @deaths.intersection(DaySet.of(births.spans.map(span => age.deaths_for(span))))

  // Two ages such as 1 month and 29 days agree only for a birth in a short month.
  Lifespan { births: if deaths.is_empty() { deaths } else { births }, deaths }
}
