// Lays out the lives on one stone along a line of years. Positions are percentages of its length.
import ../dates/calendar { Day, date_of, day_of }
import ../dates/day_set { DaySet }
import ./people { Person }
import ./wording { limits_of }

pub data Bar { left: F64, width: F64 }
pub data Tick { key year: Int, left: F64 }

// A date that has no limit on one side isn't drawn, and the life runs off that end instead.
pub data Lane {
  key person: Size,
  name: Text,
  life: Bar,
  is_open_ended: Bool,
  births: List<Bar>,
  deaths: List<Bar>,
}

pub data Timeline { ticks: List<Tick>, lanes: List<Lane> }

// Any more would be too close together to tell apart, so they're drawn as one.
const most_bars = 100

data Axis { first_year: Int, last_year: Int, step: Int }

// This is none until someone has a date.
pub fn timeline_of(persons: [Person]) -> Timeline? {
  years = persons.flat_map(known_years)
  axis = axis_around(try years.min(), try years.max())
  dated = persons.filter(person => not known_years(person).is_empty())
  Timeline { ticks: axis.ticks(), lanes: dated.map(person => axis.lane(person)) }
}

fn known_years(person: Person) -> List<Int> {
  (born, died) = (limits_of(person.lifespan.births), limits_of(person.lifespan.deaths))
  [born.earliest, born.latest, died.earliest, died.latest].filter_map(
    limit => limit.map(day => date_of(day).year)
  )
}

fn axis_around(first: Int, last: Int) -> Axis {
  step = [1, 2, 5, 10, 20, 50, 100, 200].first_where(years => last - first <= 5 * years) else 500
  Axis { first_year: first / step * step, last_year: (last / step + 1) * step, step }
}

fn Axis.position(self, day: Int) -> F64 {
  start = day_of(@first_year, 1, 1)
  100.0 * F64(day - start) / F64(day_of(@last_year, 1, 1) - start)
}

fn Axis.ticks(self) -> List<Tick> {
  years = List.filled_by((@last_year - @first_year) / @step + 1, i => @first_year + i * @step)
  years.map(year => Tick { year, left: @position(day_of(year, 1, 1)) })
}

fn Axis.bar(self, first: Day?, last: Day?) -> Bar {
  left = first.map(day => @position(day)) else 0.0
  right = last.map(day => @position(day + 1)) else 100.0
  Bar { left, width: right - left }
}

fn Axis.bars(self, days: DaySet) -> List<Bar> {
  limits = limits_of(days)
  if limits.earliest is none or limits.latest is none { return [] }
  if days.spans.size > most_bars { return [@bar(limits.earliest, limits.latest)] }
  days.spans.map(span => @bar(span.first, span.last))
}

fn Axis.lane(self, person: Person) -> Lane {
  start = limits_of(person.lifespan.births).earliest
  end = limits_of(person.lifespan.deaths).latest
  Lane {
    person: person.number,
    name: person.short_name(),
    life: @bar(start, end),
    is_open_ended: start is none or end is none,
    births: @bars(person.lifespan.births),
    deaths: @bars(person.lifespan.deaths),
  }
}
