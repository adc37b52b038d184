import ./examples { examples }
import ./stone { Passage }

fn dates(person: Person) -> (Text, Text) {
  (wording.range_text(person.lifespan.births), wording.range_text(person.lifespan.deaths))
}

// Someone with a stone to themselves, which has a line for each clue.
pub fn alone(clues: [(Kind, Str)]) -> Person {
  var lone = Stone {}
  for (kind, text) in clues {
    start = lone.inscription.size
    lone.inscription += "{text}\n"
    lone.add_mark(0, kind, Passage { start, end: start + text.size })
  }

  people_on(lone)[0]
}

test "each person on a shared stone gets their own dates" {
  [jan, zofia] = people_on(examples[0]) else panic("there are two people")
  expect jan.full_name() == "JAN ŁĘCCY" and dates(jan) == ("4 May 1841 – 3 May 1842", "3 May 1912")
  expect dates(zofia) == ("14 Feb 1856", "14 Feb 1925 – 31 Dec 1925")
}

test "an end that no clue limits stays open" {
  expect dates(alone([])) == ("Unknown", "Unknown")
  expect dates(alone([(:age, "lat 199")])) == ("Unknown", "Unknown")
  expect dates(alone([(:death, "1912")])).0 == "31 Dec 1912 or earlier"
  expect dates(alone([(:birth, "1912")])).1 == "1 Jan 1912 or later"
}

test "an age in years, months and days gives the very day" {
  expect dates(alone([(:death, "5 III 1900"), (:age, "żył 2 lata 3 mies. 10 dni")])).0
    == "23 Nov 1897"
}

test "a date in sie. is combined with the other clues as one in August" {
  expect dates(alone([(:death, "zm. 3 sie. 1912"), (:age, "żył lat 70")]))
    == ("4 Aug 1841 – 3 Aug 1842", "3 Aug 1912")

  person =
    alone([(:birth, "urodziła się 3 sie. 1842"), (:death, "3 V 1912"), (:age, "w 70 roku życia")])
  expect dates(person) == ("3 Aug 1842", "3 May 1912") and person.contradictions.is_empty()
}

test "an unreadable clue narrows nothing" {
  person = alone([(:death, "1912"), (:age, "około 70 lat")])
  expect person.findings.map(finding => finding.is_unreadable()) == [false, true]
  expect dates(person).0 == "31 Dec 1912 or earlier"
}

test "a contradiction says what each clue would have to be" {
  [contradiction] = people_on(examples[1])[0].contradictions else panic("there's one")
  expect contradiction.parties.map(party => "{party.finding.carved}: {party.hint}") == [
    "19.III.1831: The others give 3 Nov 1820 – 2 Nov 1821.",
    "2.XI.1893: The others give 19 Mar 1903 – 18 Mar 1904.",
    "przeżywszy lat 72: The dates give an age of 62.",
  ]
}

test "a contradiction's title fits its clues" {
  expect alone([(:death, "30 II 1912")]).contradictions[0].title()
    == "The calendar has no such date"
  expect alone([(:death, "1912"), (:birth, "1913")]).contradictions[0].title()
    == "The birth comes after the death"
  expect alone([(:age, "lat 70"), (:age, "w 70 roku")]).contradictions[0].title()
    == "These can't both be true"
}

test "two ages that leave a birth but no death are a contradiction" {
  clues = [(Kind.death, "1900"), (:age, "żył 1 miesiąc"), (:age, "żył 29 dni")]
  person = alone(clues + [(:birth, "15 I 1900")])
  expect dates(person) == ("Unknown", "Unknown")
  expect person.contradictions.map(it => it.parties.map(party => party.finding.carved).join(", "))
    == ["15 I 1900, żył 1 miesiąc, żył 29 dni"]
  expect alone(clues + [(:birth, "15 II 1900")]).contradictions.is_empty()
}

fn hints(clues: [(Kind, Str)]) -> List<Text> {
  alone(clues).contradictions.flat_map(it => it.parties.map(party => party.hint))
}

test "a hint doesn't seem to agree with the clue that it's about" {
  expect hints([(:birth, "3 V 18?2"), (:death, "3 V 1912"), (:age, "żył lat 75")]) == [
    "The others give 4 May 1836 – 3 May 1837.",
    "The others give 3 May 1877 – 2 May 1968, with gaps.",
    "",
  ]
}

type Digit = Int where 0 <= it <= 9
type Years = Int where 0 <= it <= 110

test "a hint gives only ages that rule the carved one out, and owns up to any gaps" (
  digit: Digit,
  years: Years,
  has_months: Bool,
) {
  age: Text = if has_months { "żył lat {years} mies. 3" } else { "żył lat {years}" }
  for birth in ["3 V 18?{digit}", "3 V 18{digit}?", "3 V {1912 - years}", "?3 V 18{digit}2"] {
    clues = [(Kind.birth, birth[..]), (:death, "13 V 1912"), (Kind.age, age[..])]
    [_, on_death, on_age] = hints(clues) else continue
    has_gaps = alone([clues[0], clues[2]]).lifespan.deaths.spans.size > 1
    expect on_death.ends_with("with gaps.") == has_gaps

    ages = on_age.trim_suffix(".").words().list().filter_map(word => word.to_int())
    expect ages.is_empty() or years < ages[0] or ages[ages.size - 1] < years
  }
}

test "61 days aren't two months in July and August" {
  clues = [(Kind.birth, "1 VII 1900"), (:age, "żył 2 miesiące"), (:age, "żył 61 dni")]
  groups = alone(clues + [(:death, "31 VIII 1900")]).contradictions
  expect groups.map(it => it.parties.map(party => party.finding.carved).join(", ")).sorted() == [
    "1 VII 1900, 31 VIII 1900, żył 2 miesiące",
    "1 VII 1900, żył 2 miesiące, żył 61 dni",
    "31 VIII 1900, żył 2 miesiące, żył 61 dni",
  ]
}
