// Dates that say they're in the old style.
import ./date_samples {
  DayInTwoStyles, carved_months, carved_numerals, in_old_style, layouts, loses, spans,
}

test "wherever a date is said to be in the old style, its range has that day or it's unreadable" (
  day: DayInTwoStyles,
) {
  carved = in_old_style(day)
  (name, numeral) = (carved_months[carved.month - 1], carved_numerals[carved.month - 1])
  forms = layouts("{carved.day}", name, "{carved.year}")
    + layouts("{carved.day}", numeral, "{carved.year}")
    + [
      "{carved.day}.{carved.month}.{carved.year}",
      "{name} {carved.year}",
      "{carved.year} r.",
      "{name} {carved.day} st {carved.year}",
    ]
  for form in forms {
    parts = form.words().list().map(word => Text(word))
    for style in [
      "st. st.",
      "st.st.",
      "ST ST",
      "st.\nst.",
      "(st. st.)",
      "starego stylu",
      "st. s?.", "?t. st.",
    ] {
      texts =
        List.filled_by(parts.size + 1, at => (parts[..at] + [Text(style)] + parts[at..]).join(" "))
      expect texts.filter(text => loses(text, day)) == []
    }
  }
}

test "an English ordinal isn't the old style, and a double date may name it" {
  expect spans(each("May 1st, 1912", "1st May 1912")) == ["1.5.1912"]
  expect spans(each("3 st. st./15 V 1890", "3 V st. st. (15 V) 1890", "3/15 V 1890 st. st."))
    == ["15.5.1890"]
}
