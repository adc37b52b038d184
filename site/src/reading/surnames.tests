import random
import text_search

// The different headings that these surnames get, in a cemetery that has no others.
fn headings(carved: Str) -> List<Text> {
  names = surnames_in(carved)
  families = Families(names)
  var found = List<Text>()
  for heading in names.map(name => families.heading(name)) {
    if not found.has(heading) { found.push(heading) }
  }

  found
}

test "every form of a name in -ski, -cki or -dzki is one family" {
  expect headings("KOWALSKI Kowalska Kowalscy z Kowalskich Kowalskiego Kowalskiej")
    == ["Kowalski / Kowalska"]
  expect headings("Górecka GÓRECCY") == ["Górecki / Górecka"]
  expect headings("Zawadzcy Zawadzki") == ["Zawadzki / Zawadzka"]
}

test "wives, daughters and couples join the plain name, even if no stone has it" {
  expect headings("Nowakowa Nowakówna Nowakowie z Nowaków") == ["Nowak"]
  expect headings("Kubisiowa") == ["Kubiś"]
  expect headings("Dudkowa Dudkówna") == ["Dudk-"]
}

test "a name whose stem changes is found through a relative" {
  expect headings("Wróblowa Wróbel Dudkówna Dudek Kozłowa Kozioł") == ["Wróbel", "Dudek", "Kozioł"]
  expect headings("Zarębina Zarębianka z Zarębów Zaręba") == ["Zaręba"]
  expect headings("Cicha Cichy z Cichych Długa Długi Borowa Borowy")
    == ["Cichy / Cicha", "Długi / Długa", "Borowy / Borowa"]
}

test "different families stay apart" {
  expect headings("Sowa Kalina Deska Zych") == ["Sowa", "Kalina", "Deska", "Zych"]
  expect headings("Bąk Bak Kowal Kowalski Kowal?ki").size == 5
  expect headings("Wilek Wilkowa Wilk") == ["Wilek", "Wilk"]
}

test "a wife goes with a name in -a only if no name in a consonant fits" {
  expect Families(["dudka", "dudek"]).heading("dudkowa") == "Dudek"
  expect Families(["dudka"]).heading("dudkowa") == "Dudka"
}

test "a form in -i that's filed with a name in -a stays with it when the form in -y is marked" {
  expect headings("Czarna Czarni") == ["Czarni / Czarna"]
  expect headings("Czarna Czarni Czarny") == ["Czarny / Czarna"]
}

test "a noun in -owa takes its dative along when its genitive is marked" {
  expect headings("Dąbrowa Dąbrowie Dąbrów Dąbrowina") == ["Dąbr"]
  expect headings("Dąbrowa Dąbrowie Dąbrów Dąbrowina Dąbrowy") == ["Dąbrowy / Dąbrowa"]
}

test "a name in -owy doesn't take the family of a man who's marked" {
  (man, family) = each(("bor", "Bor"), ("bora", "Bora"), ("borowi", "Bor"))
  families = Families(surnames_in("Borowy Borowa Borowie Borówna {man}"))
  expect families.heading(each(man, "borowie", "borówna")) == family
  expect families.heading("borowa") == "Borowy / Borowa"
}

test "a name in -owy takes nobody from a family that has no form in -owa" {
  expect headings("Borowy Borowie Borówna") == ["Borowy", "Bor"]
}

test "of two spellings of a genitive, only the usual one ever has the wives" {
  expect headings("Kozłowa Koziołowa Kozioła") == ["Kozioł", "Kozioła"]
  expect headings("Kozłowa Koziołowa Kozioła Kozła") == ["Kozła", "Kozioła"]
  expect headings("Kozłowa Koziołowa Kozioła Kozła Kozioł") == ["Kozioł", "Kozioła", "Kozła"]
  expect headings("Kądziela Kądzielowa Kania Kaniowa") == ["Kądziela", "Kania"]
}

test "a heading only shows a second form that's filed under it" {
  expect headings("Cichy Kowalsky Kowalska") == ["Cichy", "Kowalsky", "Kowalski / Kowalska"]
}

test "a letter typed with a separate accent is the same letter" {
  expect headings("Wis\u{301}niewska WIŚNIEWSKI") == ["Wiśniewski / Wiśniewska"]
}

test "a double name has two families" { expect surnames_in("z domu Łęcka-Żak") == ["łęcka", "żak"] }

test "a husband and a wife can each be found by the other's form of the name" {
  expect Families(["wróbel"]).search_forms("wróbel").has("wróblowa")
  expect Families(["cicha"]).search_forms("cicha").has("cichy")
  expect Families(["zaręba", "zaręby"]).search_forms("zaręba").has("zarębina")
}

test "any text can be filed" (text: Text) {
  expect headings(text).all(heading => not heading.is_empty())
}

// A surname of each kind, written out from Polish grammar and not from the rules for filing. After
// it come the forms that belong under its heading, and then genitives and datives that needn't be.
const declensions = [
  ("nowak", "nowakowa nowakowej nowakowie nowakowi nowakówna nowakówny", "nowaka nowakównie"),
  ("mazur", "mazurowa mazurowna mazurowny mazurowi mazurów", "mazura mazurom"),
  ("wróbel", "wróblowa wróblowej wróblówna wróblówny wróblowi wróblów", "wróbla"),
  ("dudek", "dudkowa dudkowej dudkówna dudkowi dudków", "dudka"),
  ("piasek", "piaskowa piaskówna piaskowi", "piaska"),
  ("kubiś", "kubisiowa kubisiówna kubisiowi", "kubisia"),
  ("kozioł", "kozłowa koziołowa kozłówna kozłowi koziołowi", "kozła kozioła"),
  ("kwiecień", "kwietniowa kwiecieniowa kwietniowi kwiecieniowi", "kwietnia kwiecienia"),
  ("orzeł", "orłowa orłowej orłówna orłowi orłów", "orła orłom"),
  ("gołąb", "gołębiowa gołębiówna gołębiowi gołąbowa gołąbowi", "gołębia gołąba"),
  ("mróz", "mrozowa mrozówna mrozowi mrozów", "mroza"),
  ("stępień", "stępniowa stępniówna stępniowi", "stępnia"),
  ("niemiec", "niemcowa niemcówna niemcowi niemców", "niemca"),
  ("kawalec", "kawalcowa kawalcówna kawalcowi", "kawalca"),
  ("chmiel", "chmielowa chmielówna chmielowi chmielów", "chmiela chmieli"),
  ("kowal", "kowalowa kowalówna kowalowi kowalów", "kowala kowali"),
  ("sokół", "sokołowa sokołówna sokołowi sokołów sokółowa", "sokoła sokołom"),
  ("marzec", "marcowa marcówna marcowi marców", "marca"),
  ("grudzień", "grudniowa grudniówna grudniowi grudzieniowa", "grudnia grudzienia"),
  ("majcher", "majchrowa majchrówna majchrowi majcherowa", "majchra majchera"),
  ("karp", "karpiowa karpiówna karpiowi karpowa", "karpia karpi"),
  ("iwanow", "iwanowa iwanowej iwanowówna iwanowowi", "iwanowom"),
  ("zaręba", "zaręby zarębina zarębiny zarębinej zarębianka zarębianki zarębów", "zarębie"),
  ("duda", "dudy dudowa dudowej dudówna dudówny dudowie dudzina dudziny", "dudzie"),
  ("sójka", "sójki sójkowa sójkówna", "sójce"),
  ("kania", "kaniowa kaniówna kaniów kanina kaniny kaninej kanianka", "kani kaninie"),
  ("kmita", "kmity kmicina kmiciny kmicinej kmicianka kmicianki kmitowa", "kmicie"),
  ("sroka", "sroki sroczyna sroczyny sroczynej sroczanka sroczanki sroków", "sroce"),
  ("mucha", "muchy muszyna muszyny muszynej muszanka muszanki muchówna", "musze"),
  ("laska", "laski laskowa laskówna", "lasce"),
  ("kalina", "kaliny kalinowa kalinówna", "kalinie"),
  ("sowa", "sowy sowina sowiny sowianka sowianki", "sowie"),
  ("dąbrowa", "dąbrowy dąbrowina dąbrowianka dąbrowówna dąbrowów", "dąbrowie dąbrów dąbrówna"),
  ("podkowa", "podkowy podkowina podkowiny podkowianka podkowów", "podkowie podków"),
  ("głowa", "głowy głowina głowianka głowów", "głowie głów"),
  ("fredro", "fredrowa fredrówna fredrów fredrowi", "fredry fredra fredrze"),
  ("kościuszko", "kościuszkowa kościuszkówna kościuszków", "kościuszki kościuszce"),
  ("długi", "długa długiej długiego długich", "długiemu długim"),
  ("cichy", "cicha cichej cichego cichych", "cichemu cichym"),
  ("borowy", "borowa borowej borowego borowych", "borowemu"),
  ("cudowny", "cudowna cudownej cudownego", "cudownemu"),
  ("kowalski", "kowalska kowalskiej kowalskiego kowalskiemu kowalscy kowalskich", ""),
  ("zawadzki", "zawadzka zawadzkiej zawadzkiego zawadzkiemu zawadzkich zawadzkim", ""),
]

// Each form is on some stone, or isn't, as the seed has it.
fn some_of(forms: Str, seed: u64) -> List<Text> {
  var coin = random.new(seed), marked = List<Text>()
  for form in forms.words() {
    if coin.below(2) == 0 { marked.push(form) }
  }

  marked
}

// Every cemetery that can be made of these forms.
fn every_choice_of(forms: Str) -> List<List<Text>> {
  var choices: List<List<Text>> = [[]]
  for form in forms.words() { choices += choices.map(marked => marked + [Text(form)]) }
  choices
}

test "marking another form of a surname never separates those who were together" {
  (surname, relatives, others) = declensions[each(0..declensions.size)]
  for marked in every_choice_of("{surname} {relatives} {others}") {
    before = Families(marked)
    for added in "{relatives} {others}".words() {
      after = Families(marked + [added])
      var new_headings = Map<Text, Text>()
      for name in marked {
        with_the_rest = new_headings.get_or_insert(before.heading(name), after.heading(name))
        expect "{name}, after {added}: {after.heading(name)}"
          == "{name}, after {added}: {with_the_rest}"
      }
    }
  }
}

test "a heading shows its surname and keeps the relatives, whatever else is marked" (seed: u64) {
  // Without its genitive, a noun in -owa can't be told from a wife's form, and is headed as one.
  marked = surnames_in("dąbrowy podkowy") + declensions.flat_map(
    ((surname, relatives, others)) => some_of("{relatives} {others}", seed) + [surname]
  )
  (families, backward) = (Families(marked), Families(marked.reversed()))
  expect marked.all(name => families.heading(name) == backward.heading(name))
  for (surname, relatives, _) in declensions {
    heading = families.heading(surname)
    expect unicode.lower(heading).words().list().has(surname)
    expect some_of(relatives, seed).filter(name => families.heading(name) != heading) == []
  }
}

test "a wife is with her husband, though his name loses or changes a vowel in hers" {
  expect headings("Sokół Sokołowa Marzec Marcowa Grudzień Grudniowa Majcher Majchrówna")
    == ["Sokół", "Marzec", "Grudzień", "Majcher"]
}

test "a wife is found by her husband's name, even if he has no stone" {
  expect Families(["dudkowa"]).search_forms("dudkowa").has("dudek")
}

// A man's surname and his wife's, for each way that Polish changes the one to make the other.
const couples = [
  ("nowak", "nowakowa"), ("sokół", "sokołowa"), ("bóbr", "bobrowa"), ("mól", "molowa"),
  ("mróz", "mrozowa"), ("dąb", "dębowa"), ("żołądź", "żołędziowa"), ("jastrząb", "jastrzębiowa"),
  ("gołąb", "gołębiowa"), ("karp", "karpiowa"), ("żuraw", "żurawiowa"), ("drób", "drobiowa"),
  ("łoś", "łosiowa"), ("kamień", "kamieniowa"), ("grudzień", "grudniowa"),
  ("wrzesień", "wrześniowa"), ("sierpień", "sierpniowa"), ("kwiecień", "kwietniowa"),
  ("styczeń", "styczniowa"), ("kopeć", "kopciowa"), ("łokieć", "łokciowa"), ("dudek", "dudkowa"),
  ("misiek", "miśkowa"), ("maciek", "maćkowa"), ("staniek", "stańkowa"), ("józiek", "jóźkowa"),
  ("marzec", "marcowa"), ("lipiec", "lipcowa"), ("kawalec", "kawalcowa"), ("goniec", "gońcowa"),
  ("wróbel", "wróblowa"), ("grygiel", "gryglowa"), ("paweł", "pawłowa"), ("orzeł", "orłowa"),
  ("szczygieł", "szczygłowa"), ("kozieł", "kozłowa"), ("kocioł", "kotłowa"),
  ("majcher", "majchrowa"), ("cukier", "cukrowa"), ("bęben", "bębnowa"), ("lange", "langowa"),
  ("krauze", "krauzowa"), ("fredro", "fredrowa"), ("duda", "dudowa"),
]

// The index's search ignores accents, and matches the start of a word.
fn finds(families: Families, name: Str, typed: Str) -> Bool {
  families.search_forms(name)
    .any(form => text_search.fold(form).starts_with(text_search.fold(typed)))
}

test "however his name changes, a man's wife and daughter are under it, and search finds both" {
  everyone = Families(couples.flat_map(((man, wife)) => [Text(man), wife]))
  (man, wife) = couples[each(0..couples.size)]
  daughter = "{wife.trim_suffix("owa")}ówna"
  for families in [Families([man, wife, daughter]), everyone] {
    expect [families.heading(wife), families.heading(daughter)]
      == [capitalized(man), capitalized(man)]
    expect finds(families, man, wife) and finds(families, wife, man)
  }
}

test "however his name changes, a wife who's alone in the cemetery is found by it" {
  unfound = couples.filter(((man, wife)) => not finds(Families([wife]), wife, man))
  expect unfound == []
}

test "both forms of any adjective are one family, and each finds the other" {
  (man, woman) = each(
    ("cichy", "cicha"),
    ("długi", "długa"),
    ("wielki", "wielka"),
    ("średni", "średnia"),
    ("tani", "tania"),
    ("kowalski", "kowalska"),
  )
  expect headings("{man} {woman}") == ["{capitalized(man)} / {capitalized(woman)}"]
  expect finds(Families([man]), man, woman) and finds(Families([woman]), woman, man)
}

test "the I of I voto isn't a family" { expect headings("Nowak I voto Sowa") == ["Nowak", "Sowa"] }

test "however two surnames are joined, they're the only two that are found" {
  counts = ["", "I", "II", "III", "1", "1o", "1-o", "1°", "1mo", "2-do", "primo", "tertio"]
  joins = counts[..].flat_map(count => [Text("{count} voto"), "{count} v."])
    + ["z", "z d.", "zd.", "z domu", "ur.", "urodzona", "i", "oraz", "vel", "de domo", "-"]
  expect joins.filter(join => surnames_in("Nowak {join} Sowa") != ["nowak", "sowa"]) == []
}

// A man in -a, with his genitive, his wife and his daughter, written out from Polish grammar.
const households = [
  ("zaręba", "zaręby", "zarębina", "zarębianka"),
  ("kosa", "kosy", "kosina", "kosianka"),
  ("duda", "dudy", "dudzina", "dudzianka"),
  ("wojda", "wojdy", "wojdzina", "wojdzianka"),
  ("kmita", "kmity", "kmicina", "kmicianka"),
  ("sikora", "sikory", "sikorzyna", "sikorzanka"),
  ("wojtyła", "wojtyły", "wojtylina", "wojtylanka"),
  ("mała", "mały", "malina", "malanka"),
  ("sroka", "sroki", "sroczyna", "sroczanka"),
  ("pliszka", "pliszki", "pliszczyna", "pliszczanka"),
  ("skarga", "skargi", "skarżyna", "skarżanka"),
  ("sapieha", "sapiehy", "sapieżyna", "sapieżanka"),
  ("mucha", "muchy", "muszyna", "muszanka"),
  ("kania", "kani", "kanina", "kanianka"),
]

// A wife's and a daughter's forms, and those of their declined forms that are filed with them.
fn womens_forms(wife: Str, daughter: Str) -> List<Text> {
  stem = wife.trim_suffix("a")
  [wife, "{stem}y", "{stem}ej", daughter, "{daughter.trim_suffix("a")}i"]
}

test "however a name in -a changes, his wife and daughter are under it, and search finds both" {
  (man, _, wife, daughter) = households[each(0..households.size)]
  men = households.map(household => Text(household.0))
  for woman in womens_forms(wife, daughter) {
    for families in [Families([man, woman]), Families(men + [woman])] {
      expect families.heading(woman) == capitalized(man)
      expect finds(families, woman, man) and finds(families, man, wife)
    }
  }
}

test "without a man in -a, the women keep their own headings, and are found by his name" {
  (man, _, wife, daughter) = households[each(0..households.size)]
  for marked in every_choice_of(womens_forms(wife, daughter).join(" ")) {
    families = Families(marked)
    for woman in marked {
      expect families.heading(woman).contains(capitalized(woman.first_chars(wife.char_count() - 3)))
      expect finds(families, woman, man)
      if marked.size == 1 { expect families.heading(woman) == capitalized(woman) }
    }
  }
}

// For each cemetery that can be made of a household's forms, who's filed with whom.
fn groupings_of(household: (Str, Str, Str, Str)) -> List<List<Size?>> {
  (man, genitive, wife, daughter) = household
  stem = wife.trim_suffix("a")
  forms = "{man} {genitive} {womens_forms(wife, daughter).join(" ")} {stem}ie {stem}owa"
  every_choice_of(forms).map(marked => {
    families = Families(marked)
    found = marked.map(name => families.heading(name))
    found.map(heading => found.find(heading))
  })
}

test "whichever of its forms are marked, each household is filed as Zaręba's is" {
  expect groupings_of(households[each(1..households.size)]) == groupings_of(households[0])
}

test "of the surnames that fit, one that needs no change wins, and then the first in Polish order" {
  (woman, best_first) = each(
    ("kubalina", "kubala kubała"),
    ("skarżyna", "skarża skarga skarha"),
    ("sapieżanki", "sapieża sapiega sapieha"),
    ("muszynej", "musza mucha"),
    ("kanina", "kana kania"),
    ("dudzianka", "dudza dudzia duda"),
  )
  for men in every_choice_of(best_first) {
    best = men.first() else continue
    expect Families(men + [woman]).heading(woman) == capitalized(best)
    expect Families(men.reversed() + [woman]).heading(woman) == capitalized(best)
  }
}

test "any other change waits for a reading, and so does a wife whose husband isn't in -a" {
  expect headings(
    each(
      "Kapusta Kapuścina",
      "Gazda Gaździna",
      "Pliska Pliszczyna",
      "Ziemia Ziemina",
      "Dud Dudzina",
      "Dudy Dudzina",
    )
  ).size == 2
}
