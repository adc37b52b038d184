// Each reading as the months and days that it runs from, and those that it stops short of.
fn bounds(text: Str) -> List<Text> {
  reading = read_age(text) else panic("it should be readable")
  reading.ages.map(age => "{age.from.months}m{age.from.days}d-{age.until.months}m{age.until.days}d")
}

test "an age is as exact as its smallest unit" {
  expect bounds("żył lat 70") == ["840m0d-852m0d"]
  expect bounds("w 70 roku życia") == ["828m0d-840m0d"]
  expect bounds("70") == ["828m0d-852m0d"]
  expect bounds("żyła 6 tygodni") == ["0m42d-0m49d"]
  expect bounds("żył 2 lata 3 miesiące 5 dni") == ["27m5d-27m6d"]
}

test "a worn age has every reading" {
  expect bounds("żył lat 7?") == ["840m0d-960m0d"]
  expect bounds("w ? roku życia") == ["0m0d-108m0d"]
  expect bounds("żył lat ?5").size == 10
  expect bounds("żył ? lata 3 miesiące")[..2] == ["3m0d-4m0d", "15m0d-16m0d"]
}

test "an impossible age is unreadable, and so is one that's nearly all worn" {
  expect read_age(each("lat 70?", "w 0 roku życia", "?? lat ?? mies. 3 dni")) is none
}

test "an invisible sign isn't an age of 0" {
  expect read_age(each("żył lat \u{200b}", "żył lat \u{202e}", "żył lat \u{ad}")) is none
}

test "the meaning says how the age was counted" {
  expect read_age("żył lat 7?")?.meaning
    == "Lived 7? full years. 7? could be any of 10 from 70 to 79."
  expect read_age("w 22 roku")?.meaning == "Died in the 22nd year, before completing it."
  expect read_age("12")?.meaning
    == "Lived 12 full years, or died in the 12th year. These words don't say which, so both count."
}

const vocabulary = [
  "żył", "w", "???", "?", "0", "999", "?5", "sto", "lat", "roku", "mies.", "tyg.", "dni",
]

test "no mixture of its words makes the reader panic" (picks: List<u8>) {
  _ = read_age(picks.map(pick => vocabulary[pick % vocabulary.size]).join(" "))
}
