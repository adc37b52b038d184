// Tells the volunteer how a date was understood.
import ./carved_date { Parts, earliest_year, latest_year }
import ./months { month_names }
import ./worn

pub fn meaning_of(parts: Parts, style: Str = "") -> Text {
  names = parts.months().map(month => Text(month_names[month - 1]))
  month = if parts.month.has('?') or parts.month.is_empty() {
    parts.month.upper_ascii()
  } else {
    names[0]
  }

  day: Text = if parts.day.is_empty() { "Any day in" } else { parts.day }
  var sentences: List<Text> = [
    [day, month, parts.full_year()].filter(part => not part.is_empty()).join(" ") + style,
  ]
  if parts.day.has('?') {
    sentences.push("The day could be {worn.number_choices(parts.days())}")
  }

  if parts.month.has('?') { sentences.push("The month could be {worn.choices(names)}") }
  if parts.full_year().has('?') {
    sentences.push("The year could be {worn.number_choices(parts.years())}")
  }

  if parts.full_year().first_bytes(2).has('?') {
    sentences.push("Only years from {earliest_year} to {latest_year} are considered")
  }

  "{sentences.join(". ")}."
}

pub fn double_meaning(first: Parts, second: Parts, may_be_later: Bool) -> Text {
  shared = if first.month.is_empty() { "month" } else { "year" }
  var meaning = meaning_of(second, style: ", new style")
  if may_be_later {
    meaning += " The {shared} may be the old-style day's, so it could also be a {shared} later."
  }

  meaning
}
