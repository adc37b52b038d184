// How far a suggested age runs.
import ./clues { found, listed }

const whole_ages = listed("""
  żył lat 70 | 70 lat | lat 70 | ż. l. 70 | w wieku 70-ciu lat | PRZEŻYWSZY LAT 7? | w 70-tym r.ż. |
  w 70 roku wieku swego | w dwudziestej trzeciej\nwiośnie życia | w r. ż. 70 | 70 r. | 70lat |
  żyła lat siedemdziesiąt\npięć | żył lat 2, mies. 3\ni dni 1? | 2 LATA I 3 MIESIĄCE | żyła 6 tygodni |
  2 lata\n3 miesiące | żył rok i 3\nmiesiące | w 3 dniu życia | in her 70th year | lived seventy years |
  żył przeszło lat 40 | żył lat blisko 40 | niespełna\n40 lat | w wieku ok. 70 lat | po 70 roku życia |
  lat 70 i pół | 2 i pół roku | żył lat 2\ni pół | pół roku | żył 1 1/2 roku | żył 1,5 roku |
  70-75 lat | lat 70 lub\n71 | w 70 lub w 71 roku | ponad 70 lat | lat 70 z górą | 70 lat bez 3 dni |
  żył lat 7_ | ż?ł lat 70 | ??? w 70 roku | żył lat 70 i p?ł | LAT DWADZIEŚCIA\nP?ĘĆ |
  prze-\nszło lat 40 | żył zaledwie 3 dni | ośmdziesiąt pięć lat | w dwudziestem trzecim roku |
  70 rok życia ukończywszy | nie ukończywszy 20 lat | żył 2 lata, zm. w 3 miesiącu | 70 lat\nżycia |
  żył l?t 70 | w 70 r?ku | żył lat 2 m. 3 d. 5
  """)

test "an age is taken whole, even if it can't be read" {
  age = whole_ages[each(0..whole_ages.size)]
  expect found("Jan\n{age}\nPokój jego duszy") == "Age {age}"
  expect found("zm. 3 V 1912 r.\n{age}") == "Died 3 V 1912 | Age {age}"
  expect found("{age}\n1901–1974") == "Age {age} | Born 1901 | Died 1974"
}

test "a bare number isn't an age" {
  expect found(each("70", "żył 70", "w wieku 70", "aetatis suae 70", "1912 r.", "żył lat")) == ""
}

test "what only stands beside an age is left out" {
  after = each("\n12", "\nD.O.M.", "\nz Żaków Anna", " i Anna", " po d?ugiej chorobie", "\nJ?ZEF")
  expect found("żył lat 70{after}") == "Age żył lat 70"
  expect found("Jan Żyła\nżył lat 70") == "Age żył lat 70"
  expect found("żył lat 70\nżyła lat 60") == "Age żył lat 70 | Age żyła lat 60"
  expect found("żył lat 70, zm. w 71 roku") == "Age żył lat 70 | Age w 71 roku"
  expect found("zm. ????\nżył lat 70") == "Died ???? | Age żył lat 70"
  expect found("zm. w 3 dniu maja 1912") == "Died w 3 dniu maja 1912"
}
