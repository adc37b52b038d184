import ./ages { Counting, Unit }
import ./calendar { Custom, Day, day_of }

pub fn year(number: Int) -> DaySet {
  DaySet.of([Span { first: day_of(number, 1, 1), last: day_of(number, 12, 31) }])
}

pub fn lived(years: u16) -> Clue {
  :aged([Age.counted(Period {}, years, years, :year, :completed)])
}

test "an age picks out the one decade that a worn year can be in" {
  worn =
    DaySet.of(List.filled_by(10, decade => year(1802 + 10 * decade)).flat_map(days => days.spans))
  found = narrow([:born(worn), :died(year(1912)), lived(70)])
  expect found.births == year(1842) and found.deaths == year(1912)
}

test "with only a death, the birth is any day up to it" {
  found = narrow([:died(year(1912))])
  expect found.births.spans == [Span { first: all_time.first, last: day_of(1912, 12, 31) }]
}

test "nobody dies before they're born, or at two ages" {
  expect narrow([:born(year(1913)), :died(year(1912))]).births.is_empty()
  expect narrow([lived(70), lived(71)]).deaths.is_empty()
}

type Offset = Int where 0 <= it <= 130
type Length = Int where 0 <= it <= 12
type Count = u16 where 1 <= it <= 3

// Some days in the winter of 1895 or 1896. The first has a 29 February, and the second doesn't.
fn winter_days(start_year: Int, runs: [(Offset, Length)]) -> DaySet {
  start = day_of(start_year, 12, 1)
  DaySet.of(runs.map(((offset, length)) => Span {
    first: start + offset,
    last: start + offset + length,
  }))
}

fn each_day(days: DaySet) -> List<Day> {
  days.spans.flat_map(span => List.filled_by(span.last - span.first + 1, i => Day(span.first + i)))
}

test "both ends of each range are dates that trying every pair also finds" (
  born: [(Offset, Length); 2],
  died: [(Offset, Length); 2],
  count: Count,
  unit: Unit,
  counting: Counting,
) {
  (births, deaths) =
    (winter_days(1895, born), winter_days(if unit == :year { 1896 } else { 1895 }, died))
  age = Age.counted(Period {}, count, count, unit, counting)
  var lives = List<Life>()
  for birth in each_day(births) {
    for death in each_day(deaths) {
      lives += Custom.all
        .map(custom => Life { birth, death, custom })
        .filter(life => age.allows(life))
    }
  }

  found = narrow([:born(births), :died(deaths), :aged([age])])
  expect found.births == DaySet.of(lives.map(life => Span { first: life.birth, last: life.birth }))
  expect found.deaths.range()
    == DaySet.of(lives.map(life => Span { first: life.death, last: life.death })).range()
}

type Months = u16 where 1 <= it <= 14
type Slip = Int where -4 <= it <= 4
type DayOfYear = Int where 0 <= it <= 365

fn only(day: Day) -> DaySet { DaySet.of([Span { first: day, last: day }]) }

// After the 28th, each age is allowed its own custom, so a day more may be kept.
fn up_to_28th(days: [Day]) -> List<Day> { days.filter(day => calendar.date_of(day).day <= 28) }

test "from an exact date, two ages in different units allow just the days that both do" (
  offset: DayOfYear,
  months: Months,
  slip: Slip,
  is_in_weeks: Bool,
  countings: [Counting; 2],
) {
  days = u16(months * 487 / 16 + slip)
  (count, unit) = if is_in_weeks { (days / 7, Unit.week) } else { (days, Unit.day) }
  ages = [
    Age.counted(Period {}, months, months, :month, countings[0]),
    Age.counted(Period {}, count, count, unit, countings[1]),
  ]
  clues = ages.map(age => Clue.aged([age]))
  known = day_of(1896, 1, 1) + offset
  nearby = List.filled_by(1000, i => Day(known - 500 + i))

  births = nearby.filter(birth => allow(ages, Life { birth, death: known, custom: :last_day }))
  expect up_to_28th(each_day(narrow(clues + [:died(only(known))]).births)) == up_to_28th(births)

  if calendar.date_of(known).day <= 28 {
    deaths = nearby.filter(death => allow(ages, Life { birth: known, death, custom: :last_day }))
    expect each_day(narrow(clues + [:born(only(known))]).deaths) == deaths
  }
}

fn allow(ages: [Age], life: Life) -> Bool { ages.all(age => age.allows(life)) }
