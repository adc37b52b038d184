import ./ages { Counting, Unit }
import ./calendar { Custom, Day, day_of }

fn year(number: Int) -> Span {
  Span { first: day_of(number, 1, 1), last: day_of(number, 12, 31) }
}

fn lived(years: u16) -> Clue {
  :aged([Age.counted(Period {}, years, years, :year, :completed)])
}

test "an age picks out the one decade that a worn year can be in" {
  worn = DaySet.of(List.filled_by(10, decade => year(1802 + 10 * decade)))
  found = narrow([:born(worn), :died(DaySet.of([year(1912)])), lived(70)])
  expect found.births.spans == [year(1842)] and found.deaths.spans == [year(1912)]
}

test "with only a death, the birth is any day up to it" {
  found = narrow([:died(DaySet.of([year(1912)]))])
  expect found.births.spans == [Span { first: all_time.first, last: day_of(1912, 12, 31) }]
}

test "nobody dies before they're born, or at two ages" {
  expect narrow([:born(DaySet.of([year(1913)])), :died(DaySet.of([year(1912)]))]).births.is_empty()
  expect narrow([lived(70), lived(71)]).deaths.is_empty()
}

type Offset = Int where 0 <= it <= 130
type Length = Int where 0 <= it <= 12
type Count = u16 where 1 <= it <= 3

// Some days in the winter of 1895 or 1896. The first has a 29 February, and the second doesn't.
fn winter_days(start_year: Int, runs: [(Offset, Length)]) -> DaySet {
  start = day_of(start_year, 12, 1)
  DaySet.of(runs.map(((offset, length)) => Span {
    first: start + offset,
    last: start + offset + length,
  }))
}

fn each_day(days: DaySet) -> List<Day> {
  days.spans.flat_map(span => List.filled_by(span.last - span.first + 1, i => Day(span.first + i)))
}

test "both ends of each range are dates that trying every pair also finds" (
  born: [(Offset, Length); 2],
  died: [(Offset, Length); 2],
  count: Count,
  unit: Unit,
  counting: Counting,
) {
  (births, deaths) =
    (winter_days(1895, born), winter_days(if unit == :year { 1896 } else { 1895 }, died))
  age = Age.counted(Period {}, count, count, unit, counting)
  var lives = List<Life>()
  for birth in each_day(births) {
    for death in each_day(deaths) {
      lives += Custom.all
        .map(custom => Life { birth, death, custom })
        .filter(life => age.allows(life))
    }
  }

  found = narrow([:born(births), :died(deaths), :aged([age])])
  expect found.births == DaySet.of(lives.map(life => Span { first: life.birth, last: life.birth }))
  expect found.deaths.range()
    == DaySet.of(lives.map(life => Span { first: life.death, last: life.death })).range()
}
