fn summary(text: Str) -> Text? {
  phrase = try phrase_of(text)
  amounts = phrase.amounts.map(amount => "{amount.digits} {amount.unit.name}")
  "{phrase.counting.name} {amounts.join(" ")}"
}

test "years that were lived" {
  text = each(
    "żył lat 70",
    "PRZEŻYWSZY LAT 70",
    "w wieku 70-ciu lat",
    "ż. l. 70",
    "lat 70",
    "żyła lat siedemdziesiąt",
    "lived seventy years",
  )
  expect summary(text) == "completed 70 year"
  expect summary("w wieku 1 roku") == "completed 1 year"
}

test "a year that was only begun" {
  text = each(
    "zm. w 70 roku życia",
    "w 70-tym r.ż.",
    "w 70 r. życia",
    "w 70 roku wieku swego",
    "w siedemdziesiątym roku życia",
    "w 70 wiośnie",
    "died in the seventieth year",
    "in her 70th year",
  )
  expect summary(text) == "running 70 year"
  expect summary("w trzecim miesiącu życia") == "running 3 month"
}

test "an age that doesn't say which is kept open" {
  expect summary(each("70", "70 r.", "aetatis suae 70", "żył 70-ty rok")) == "either 70 year"
}

test "numbers of several words, and ages of several units" {
  expect summary("żył lat sto dwadzieścia trzy") == "completed 123 year"
  expect summary("w dwudziestej drugiej wiośnie życia") == "running 22 year"
  expect summary("żył lat 2, mies. 3 i dni 1?") == "completed 2 year 3 month 1? day"
  expect summary("dwadzieścia lat trzy miesiące") == "completed 20 year 3 month"
}

test "nothing is read from an age that says more than is understood" {
  text = each(
    "",
    "żył",
    "około 70 lat",
    "ponad 70 lat",
    "70-75 lat",
    "1,5 roku",
    "1 1/2 roku",
    "rok i 3 miesiące",
    "3 dni 2 lata",
    "1912",
    "dwa trzy lata",
    "w 3 roku i 2 miesiącu",
  )
  expect summary(text) is none
}

test "a year of life isn't a year that was lived, wherever its number stands" {
  expect summary(each("w r. ż. 70", "w roku wieku swego 70")) == "running 70 year"
}

test "an age whose words point both ways is kept open" {
  text = each("w wieku 70 roku życia", "w wieku 70 r.ż.", "licząc 70 rok", "wieku swego 70")
  expect summary(text) == "either 70 year"
  expect summary("3 mies. życia") == "either 3 month"
  expect summary("ukończywszy 70 rok życia") == "completed 70 year"
}

test "a begun unit or a fraction isn't added up as if it were whole" {
  text = each("w 70 roku życia i 3 miesiące", "żył 2 lata, zm. w 3 miesiącu", "rok i 1,5 mies.")
  expect summary(text) is none
}

// Ways to say "the Nth year" and the like, written out from Polish grammar. # is the number.
const begun_units = [
  "# roku", "# rok", "# r. życia", "# r.ż.", "# roku życia", "# rok życia", "#-ty rok",
  "# roku wieku swego", "r. ż. #", "roku życia #", "roku wieku swego #", "wieku swego #",
  "wieku swego # roku", "# wiośnie życia", "# miesiącu", "# miesiąc życia", "# mies. życia",
  "# tygodniu", "# tydzień", "# tyg. życia", "# dniu życia", "# dzień życia",
]

// Ways to say "N years" and the like.
const whole_units = [
  "# lat", "lat #", "# l.", "# lat życia", "lat życia #", "wieku lat #", "# miesięcy", "# mies.",
  "# mies. życia", "# tygodni życia", "# tyg. życia", "# dni", "# d. życia", "1 rok", "1 roku",
  "1 roku życia", "wieku 1 roku", "1 miesiąca życia",
]

// The first is for a volunteer who marks only the rest.
const openings = ["", "żył", "ż.", "w wieku", "mając", "licząc", "zmarła w wieku"]

fn carvings(opening: Str, forms: [Str]) -> List<Text> {
  ["2", "7", "21", "70", "7?"].flat_map(
    number => forms.map(form => Text("{opening} {form.replace("#", number)}"))
  )
}

fn misread(texts: [Text], wrong: Counting) -> List<Text> {
  texts.filter(text => (phrase_of(text)?.counting else wrong) == wrong)
}

test "however it's worded, a unit that was only begun is never taken to be complete" {
  expect misread(carvings(openings[each(0..openings.size)], begun_units), :completed) == []
  expect misread(carvings(each("w", "zm. w", "żył w"), begun_units), :completed) == []
}

test "however it's worded, a unit that was completed is never taken to be only begun" {
  expect misread(carvings(openings[each(0..openings.size)], whole_units), :running) == []
}

test "several units are read only if each is a whole number of complete ones" {
  years = carvings(each("żył", "w wieku"), ["# lat", "lat #", "1 rok"])
  months = ["i w 3 miesiącu", "zm. w 1 mies.", "i 3-ci miesiąc", "i 3 miesiąc"]
  texts = years.flat_map(start => months.map(end => Text("{start} {end}")))
    + carvings("zm. w", ["# roku i 3 miesiące", "# r. i 3 mies.", "# roku życia i 3 dni"])
    + carvings("żył rok i", ["1/# mies.", "1,# mies.", "1-# tygodnie", "1 - # dni"])
  expect texts.filter(text => phrase_of(text) is not none) == []

  for start in years {
    for end in ["i 3 miesiące", "i 1 miesiąc", "mies. 3 dni 5", "i 1 dzień"] {
      expect phrase_of("{start} {end}")?.counting == :completed
    }
  }
}
