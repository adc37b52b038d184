// Follows a worn age from the text on a stone to the person's dates.
import time
import ../dates/calendar { Day, day_of }
import ../dates/day_set { DaySet }
import ../reading/worn { with_worn_digits }
import ./people { Person, alone }

type BirthOffset = Int where 0 <= it <= 60_000
type DaysLived = Int where 0 <= it <= 40_000

fn days_after(date: time.Date, days: Int) -> time.Date {
  date.plus_days(days) else panic("that's a date")
}

fn carved(date: time.Date) -> Text { "{date.day}.{date.month}.{date.year}" }
fn day_number(date: time.Date) -> Day { day_of(date.year, date.month, date.day) }

// What a mason could truly have carved, worked out by the time library and not by our calendar.
fn true_ages(born: time.Date, died: time.Date, days: Int) -> List<Text> {
  months = 12 * (died.year - born.year) + died.month - born.month - Int(died.day < born.day)
  years = months / 12
  var ages: List<Text> = [
    "żył lat {years}",
    "w wieku {years} lat",
    "zm. w {years + 1} roku życia",
    "w {years + 1}-tym r.ż.",
    "{years}",
    "{years + 1}",
    "żyła lat {years} mies. {months % 12}",
  ]
  if died.day >= born.day {
    ages.push("żył lat {years}, mies. {months % 12} i dni {died.day - born.day}")
  }

  if days < 999 {
    ages += ["żył {months} miesięcy", "w {months + 1} miesiącu życia"]
    ages += [
      "żyła {days / 7} tygodni",
      "w {days / 7 + 1} tygodniu",
      "{days / 7} tyg. {days % 7} dni",
    ]
    ages += ["żył dni {days}", "w {days + 1} dniu życia"]
  }

  ages
}

test "a true age keeps the true dates, however its digits are worn" (
  offset: BirthOffset,
  lived: DaysLived,
  is_infant: Bool,
  is_worn: [Bool; 7],
) {
  days = if is_infant { lived % 999 } else { lived }
  born = days_after(time.Date.of(1800, 1, 1) else panic("that's a date"), offset)
  died = days_after(born, days)
  for age in true_ages(born, died, days).map(age => with_worn_digits(age, is_worn)) {
    (birth, death) = (carved(born), carved(died))
    for person in [
      alone([(:age, age), (:birth, birth)]),
      alone([(:age, age), (:death, death)]),
      alone([(:age, age), (:birth, birth), (:death, death)]),
    ] {
      has_birth = person.lifespan.births.has(day_number(born))
      has_death = person.lifespan.deaths.has(day_number(died))
      expect (age, has_birth, has_death, person.contradictions.size) == (age, true, true, 0)

      // Only an age of several units can be too worn to read.
      if age.count("?") <= 2 or not age.contains("mies.") and not age.contains("tyg.") {
        expect (age, person.findings.any(finding => finding.is_unreadable())) == (age, false)
      }
    }
  }
}

// The text with every digit in the place of each question mark.
fn legible_versions(text: Str) -> List<Text> {
  (start, some(rest)) = text.cut('?') else return [text]
  List.filled_by(10, digit => Text("{start}{digit}{rest}")).flat_map(legible_versions)
}

fn is_read(person: Person) -> Bool { not person.findings.any(finding => finding.is_unreadable()) }

test "a worn age allows just the dates that its legible versions do" {
  age = each(
    "żył lat 7?",
    "żył lat ?5",
    "żył lat 1??",
    "żył lat ?00",
    "w ? roku życia",
    "w ?0-tym roku życia",
    "?1",
    "żyła 1? miesięcy",
    "w ? tygodniu",
    "żył dni ?9",
    "żył lat ? mies. 1?",
    "żył lat 2, mies. ? i dni ?3",
  )
  date = each("3 V 1912", "29 II 1896", "31 I 1900")
  versions = legible_versions(age)

  by_death = versions.map(version => alone([(:age, version), (:death, date)])).filter(is_read)
  expect alone([(:age, age), (:death, date)]).lifespan.births
    == DaySet.of(by_death.flat_map(person => person.lifespan.births.spans))

  by_birth = versions.map(version => alone([(:age, version), (:birth, date)])).filter(is_read)
  expect alone([(:age, age), (:birth, date)]).lifespan.deaths
    == DaySet.of(by_birth.flat_map(person => person.lifespan.deaths.spans))
}
