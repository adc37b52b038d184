import ../reading/words { words_of }
import ../records/stone { carved, marked_stone }
import ./given_names { known_names }

// Each phrase, after the given name that it goes with. A star is for a surname that's shared.
fn guessed_on(source: Stone, others: [Stone]) -> Text {
  all_words = words_of(source.inscription)
  guess = guess_at(source, known_names(others))
  guess.phrases
    .map(phrase => {
      whose =
        phrase.name.map(at => Text(carved(source.inscription, all_words, guess.names[at].passage)))
      text = carved(source.inscription, all_words, phrase.passage)
      if phrase.kind == :given_name { return Text(text) }
      Text("{whose else ""}{if phrase.is_shared { "*" } else { "" }}: {phrase.kind.label} {text}")
    })
    .join(" | ")
}

fn guessed(inscription: Str) -> Text { guessed_on(Stone { inscription }, []) }

test "a given name starts a person, and those side by side on a line are one name" {
  expect guessed("JAN i anna") == "JAN | anna"
  expect guessed("Jan Józef\nZo\u{301}fia Jo\u{301}zef, Anna-Maria")
    == "Jan Józef | Jo\u{301}zef | Anna-Maria"
  expect guessed(each("", "N.N.", "z żoną Marią", "Xawera Kot")) == ""
}

test "a word that's marked as a given name on any stone is known, unless it's one letter" {
  other =
    marked_stone("XAWERA i Maja Kot", [(0, :given_name, "XAWERA i Maja"), (0, :surname, "Kot")])
  expect guessed_on(Stone { inscription: "Xawera Kot i Maja\nzm. 3 Maja 1912" }, [other])
    == "Xawera | Xawera: Surname Kot | Maja | Maja: Died 3 Maja 1912"
}

test "a maiden name goes to the person before it, or to one later on the line that it begins" {
  maiden = each("z Żaków", "ZE ZIELIŃSKICH", "z Cichych", "Z DOMU SIKORA", "z domu\nKot-Lis")
  expect guessed("Anna {maiden}\nJan") == "Anna | Anna: Maiden name {maiden} | Jan"
  expect guessed("Jan\n{maiden} Anna") == "Jan | Anna: Maiden name {maiden} | Anna"
  expect guessed("Anna\n{maiden}\nJan") == "Anna | Anna: Maiden name {maiden} | Jan"
  expect guessed("Anna {each("z Krakowa", "z synów", "z domu", "z domu ZM.")}") == "Anna"
}

test "a surname is straight after a given or maiden name, on that line or alone on the next" {
  surname = each("Lis", "MAJ", "Nowak-Sowa", "KOWAL-\nSKI", "Kowal?ki", "?owak")
  expect guessed("Jan{each(" ", "\n")}{surname}\n1901–1974")
    == "Jan | Jan: Surname {surname} | Jan: Born 1901 | Jan: Died 1974"
  expect guessed("Anna z Żaków\nKot") == "Anna | Anna: Maiden name z Żaków | Anna: Surname Kot"
  expect guessed("Anna Kot z Żaków Prosi") == "Anna | Anna: Surname Kot | Anna: Maiden name z Żaków"
  expect guessed("Jan{each("\nPokój mu", "\n\nKot", ", Kot", " kot", " W. Kot", " ZMARŁ", " 70")}")
    == "Jan"
  expect guessed("JAN ŻYŁ LAT 70") == "JAN | JAN: Age ŻYŁ LAT 70"
  expect guessed("JAN OKOŁO 1850") == "JAN"
}

test "a plural is shared, and so is the word after rodzina" {
  expect guessed("Jan i Anna Kowalscy") == "Jan | Anna | Anna*: Surname Kowalscy"
  plural = each("ŁĘCCY", "Nowakowie", "Korwin-Kossakowscy")
  expect guessed("Jan Kot\n{plural}") == "Jan | Jan: Surname Kot | *: Surname {plural}"
  expect guessed("GRÓB {each("RODZINY ", "Rodzina\n")}NOWAKÓW I KOTÓW") == "*: Surname NOWAKÓW"
  expect guessed(each("w Krakowie", "Kowalscy proszą", "synowie", "rodzina prosi")) == ""
}

test "a date or an age goes to the person last named, or else to the first" {
  expect guessed("ur. 1850\nJan\nzm. 1900\nAnna\nżyła lat 70")
    == "Jan: Born 1850 | Jan | Jan: Died 1900 | Anna | Anna: Age żyła lat 70"
  expect guessed("zm. 1900") == ": Died 1900"
}

test "a marked given name is a person, and a word that's marked as something else isn't" {
  source =
    marked_stone("† X. Kot 1900\nAdam zm. 1910", [(0, :given_name, "X"), (0, :surname, "Adam")])
  expect guessed_on(source, []) == "X | X: Died 1910"
}

test "no text makes it panic" (text: Text) { _ = guessed(text) }

// What follows some words on a stone, and is suggested the same with or without them.
const sequels = [
  "Anna Kot\nzm. 1920\nżyła lat 70", "ANNA KOT\nUR. 1850", "zm. 3 V 1912", "† 1912", "1901–1974",
  "3 V 1901 – 4 VI 1974", "z Żaków Anna", "żył lat 70", "w 70 roku życia", "RODZINA NOWAKÓW",
]

test "words that aren't suggested hide nothing that follows them" {
  words = each(
    "żył niecały rok",
    "niecały rok",
    "żyła niecały miesiąc",
    "dożył sędziwego wieku",
    "DOŻYWSZY STAROŚCI",
    "po ukończeniu studiów",
    "przeżył wojnę",
    "z górą wiek",
  )
  for sequel in sequels {
    for between in ["\n", ".\n", " –\n"] {
      with_them = "Jan Kot\nur. 1840\n{words}{between}{sequel}"
      expect (with_them, guessed(with_them)) == (with_them, guessed("Jan Kot\nur. 1840.\n{sequel}"))
    }
  }
}
