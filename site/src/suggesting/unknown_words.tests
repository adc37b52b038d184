// How far a suggested age runs past words that aren't known.
import unicode
import ./clues { clues_of, found, listed }

// The amounts of an age from its years down to its days. The first of each can be read.
const amount_wordings = [
  listed("2 lata | 2 latka | 1 roczek | lat ośmnaście | dwa latka | lat dwadzieścia dwuch"),
  listed("3 miesiące | 3 mce | 3 m-ce | trzy miesiączki"),
  listed("6 tygodni | 6 niedziel"),
  listed("5 dni | pięć dni"),
]

// An age of the amounts that are picked, which ends in one that's known.
fn age_of(picks: [u8], joins: [u8], smallest: Int) -> Text {
  var age = ""
  for at in 0..smallest {
    wording = amount_wordings[at].get(picks[at] % (amount_wordings[at].size + 1)) else continue
    age += wording + [" ", ", ", " i ", "\n", "\ni ", " i\n"][joins[at] % 6]
  }

  age + amount_wordings[smallest][0]
}

test "an age in several units is one suggestion, whichever of its words aren't known" (
  picks: [u8; 3],
  joins: [u8; 3],
  in_capitals: Bool,
) {
  for smallest in 1..=3 {
    for opening in ["", "żyła ", "w wieku ", "przeżywszy\n"] {
      typed: Text = opening + age_of(picks, joins, smallest)
      age = if in_capitals { unicode.upper(typed) } else { typed }
      for (before, after) in [("zm. 3 V 1912\n", "\nPokój jej duszy"), ("zm. ", "\n3 V 1912")] {
        inscription = "Jan Kot\n{before}{age}{after}"
        expect (inscription, clues_of(inscription).sorted_by(it => Int(it.0)))
          == (inscription, [(:death, "3 V 1912"), (:age, age)])
      }
    }
  }
}

test "an age is whole though an amount lacks its number, or is hedged, worn or unknown at the end" {
  age = each(
    "żył roczek i 3 miesiące",
    "roczek i 3 miesiące",
    "żył roczek bez 3 dni",
    "żył 2 latka i około 3 miesiące",
    "żył 2 latka lub 3 lata",
    "żył 2 lata oraz 3 miesiące",
    "żył 2 lata i 3 niedziele",
    "żył 2 latka i miesiąc",
    "żył 2 latka i 3 mie?iące",
    "w wieku 2 latek i 3-ch miesięcy",
  )
  expect found("Jan Kot\nzm. 1912\n{age}\nPokój jego duszy") == "Died 1912 | Age {age}"
}

test "words that aren't known don't join an age to a date, a name or another age" {
  expect found("żył lat 70 umarł dnia 3 V 1912") == "Age żył lat 70"
  expect found("żył lat 70 pochowany 3 dnia maja") == "Age żył lat 70"
  expect found("żyła lat 30{each("\nsynek ", " syn Jan ")}3 miesiące")
    == "Age żyła lat 30 | Age 3 miesiące"
  expect found("40 lat kapłaństwa i 70 lat życia") == "Age 40 lat | Age 70 lat życia"
  expect found("żył 3 dni siostra 5 dni") == "Age żył 3 dni | Age 5 dni"
  expect found("{each("synek i brat", "Jan Kot i Staś", "D.O.M.\nStaś Kot")}\n3 dni") == "Age 3 dni"
  expect found("w 5 pułku\nlat 70") == "Age lat 70"
  expect found("zm. 1912 w Krakowie\n3 miesiące") == "Died 1912 | Age 3 miesiące"
}

test "an aside stays inside an unfinished age, though no smaller unit follows" {
  age = each("żył zaledwie 20 lat", "żył lat 70 lub może 71", "w dwudziestem trzecim roku")
  expect found("zm. 1912\n{age}\nJan") == "Died 1912 | Age {age}"
}

test "dożył and its like stay with an age that follows on their line" {
  age = each(
    "nie dożył nawet 20 lat",
    "po ukończeniu pełnych 70 lat",
    "żył niecałe dwa lata",
    "dożył lat 70",
  )
  expect found("zm. 1912\n{age}\nJan") == "Died 1912 | Age {age}"
  expect found("dożył sędziwego wieku\nlat 70") == "Age lat 70"
  expect found("zm. 1912 niecały rok po ślubie") == "Died 1912"
}

test "a line break ends an aside, which is a limit that README.md gives" {
  expect found("{each("nie dożył nawet", "przed ukończeniem pełnych")}\n20 lat") == "Age 20 lat"
}
