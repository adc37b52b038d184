// Puts possible dates into words.
import ../dates/calendar { Day, date_of, day_of }
import ../dates/day_set { DaySet, Span }
import ../reading/months { month_names }

// No carved date and age reach beyond this, so an end that does is one that no clue limits.
const reach_of_clues = Span { first: day_of(500, 1, 1), last: day_of(2500, 1, 1) }

// An end is none if nothing limits it.
pub data Limits { earliest: Day? = none, latest: Day? = none }

pub fn limits_of(days: DaySet) -> Limits {
  claim if result.earliest is some(earliest) {
    every day: Day {
      if days.has(day) { earliest <= day }
    }
  }

  claim if result.latest is some(latest) {
    every day: Day {
      if days.has(day) { day <= latest }
    }
  }

  range = days.range() else return Limits {}
  Limits {
    earliest: if reach_of_clues.has(range.first) { range.first } else { none },
    latest: if reach_of_clues.has(range.last) { range.last } else { none },
  }
}

pub fn day_text(day: Day) -> Text {
  date = date_of(day)
  "{date.day} {month_names[date.month - 1].first_bytes(3)} {date.year}"
}

pub fn iso_text(day: Day) -> Text {
  date = date_of(day)
  "{date.year.zero_pad(4)}-{date.month.zero_pad(2)}-{date.day.zero_pad(2)}"
}

pub fn span_text(span: Span) -> Text {
  if span.first == span.last {
    day_text(span.first)
  } else {
    "{day_text(span.first)} – {day_text(span.last)}"
  }
}

pub fn range_text(days: DaySet) -> Text {
  limits = limits_of(days)
  match (limits.earliest, limits.latest) {
    (some(first), some(last)) => span_text(Span { first, last })
    (some(first), none) => "{day_text(first)} or later"
    (none, some(last)) => "{day_text(last)} or earlier"
    (none, none) => "Unknown"
  }
}

// A range for a place that has no room to list what's in it.
pub fn summary(days: DaySet) -> Text {
  match days.spans.size {
    0 => "No date fits"
    1 => range_text(days)
    else => "{range_text(days)}, with gaps"
  }
}

// The youngest and the oldest that someone with these dates could have been, in full years.
pub fn ages_between(births: Span, deaths: Span) -> (Int, Int) {
  (max(0, full_years(births.last, deaths.first)), full_years(births.first, deaths.last))
}

fn full_years(birth: Day, death: Day) -> Int {
  (born, died) = (date_of(birth), date_of(death))
  had_birthday = (died.month, died.day) >= (born.month, born.day)
  died.year - born.year - (if had_birthday { 0 } else { 1 })
}
