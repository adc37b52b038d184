// The different headings that these surnames get, in a cemetery that has no others.
fn headings(carved: Str) -> List<Text> {
  names = surnames_in(carved)
  families = Families(names)
  var found = List<Text>()
  for heading in names.map(name => families.heading(name)) {
    if not found.has(heading) { found.push(heading) }
  }

  found
}

test "every form of a name in -ski, -cki or -dzki is one family" {
  expect headings("KOWALSKI Kowalska Kowalscy z Kowalskich Kowalskiego Kowalskiej")
    == ["Kowalski / Kowalska"]
  expect headings("Górecka GÓRECCY") == ["Górecki / Górecka"]
  expect headings("Zawadzcy Zawadzki") == ["Zawadzki / Zawadzka"]
}

test "wives, daughters and couples join the plain name, even if no stone has it" {
  expect headings("Nowakowa Nowakówna Nowakowie z Nowaków") == ["Nowak"]
  expect headings("Kubisiowa") == ["Kubiś"]
  expect headings("Dudkowa Dudkówna") == ["Dudk-"]
}

test "a name whose stem changes is found through a relative" {
  expect headings("Wróblowa Wróbel Dudkówna Dudek Kozłowa Kozioł") == ["Wróbel", "Dudek", "Kozioł"]
  expect headings("Zarębina Zarębianka z Zarębów Zaręba") == ["Zaręba"]
  expect headings("Cicha Cichy z Cichych Długa Długi Borowa Borowy") == ["Cichy", "Długi", "Borowy"]
}

test "different families stay apart" {
  expect headings("Sowa Kalina Deska Zych") == ["Sowa", "Kalina", "Deska", "Zych"]
  expect headings("Bąk Bak Kowal Kowalski Kowal?ki").size == 5
  expect headings("Wilek Wilkowa Wilk") == ["Wilek", "Wilk"]
}

test "a letter typed with a separate accent is the same letter" {
  expect headings("Wis\u{301}niewska WIŚNIEWSKI") == ["Wiśniewski / Wiśniewska"]
}

test "a double name has two families" { expect surnames_in("z domu Łęcka-Żak") == ["łęcka", "żak"] }

test "a husband and a wife can each be found by the other's form of the name" {
  expect Families(["wróbel"]).search_forms("wróbel").has("wróblowa")
  expect Families(["cicha"]).search_forms("cicha").has("cichy")
}

test "any text can be filed" (text: Text) {
  expect headings(text).all(heading => not heading.is_empty())
}
