import ./roles { clue_words }

fn tokens_of(inscription: Str) -> Tokens { Tokens(inscription, _ => false) }

fn roles_in(inscription: Str) -> Text {
  tokens_of(inscription).all.map(token => Text("{token.term}:{token.role.name}")).join(" ")
}

test roles_in {
  ""                          => ""
  "ZM. ok. 3 V 19?2r."        => "zm:died ok:hedge 3:number v:month 19?2:number r:unit"
  "żył lat pięć i pół"        => "zyl:lived lat:unit piec:spelled i:month pol:spelled"
  "urodziła się ~1850"        => "urodzila:born sie:plain ~:hedge 1850:number"
  "Ś. † P. † Ś+P"             => "s:plain †:plain p:plain †:died s:plain +:plain p:plain"
  "oko-\nło z górą"           => "okolo:hedge z_gora:hedge"
  "Kowal-\nski 19-\n12"       => "kowal:plain ski:plain 19:number 12:number"
  "J?ZEF OK?ŁO M?JA Krak?wie" => "j?zef:plain ok?lo:worn m?ja:worn krak?wie:plain"
}

test "a token has its line, and the punctuation after it" {
  tokens = tokens_of("(Jan,\n\n1901 r. – 1974)")
  expect tokens.all.map(token => token.line) == [0, 2, 2, 2]
  expect tokens.all.map(token => token.punctuation()) == [",", "", ".–", ")"]
  expect tokens.at(-1).punctuation() == "(" and tokens.at(4).term == ""
}

test "no text makes it panic" (text: Text) { _ = tokens_of(text) }

// Every word that the page knows, with an ending for each that it knows by its stem.
const known_words =
  clue_words.replace("-", "y").replace("_", " ").words().list().map(it => Text(it))

test "no known word swallows a name, a sign or a number after it" {
  for word in known_words {
    for between in [" ", "\n", ", ", " –\n", "-\n"] {
      text: Text = "{word}{between}Anna Kot\nzm. 1920"
      terms = tokens_of(text).all.map(token => token.term)
      expect (text, terms[1..].list()) == (text, ["anna", "kot", "zm", "1920"])
    }
  }
}

test "a word that's known by its stem may still be broken" {
  expect roles_in(each("dożyw-\nszy", "DOŻYW-\nSZY", "do-\nżywszy")) == "dozywszy:hedge"
  expect roles_in("prze-\nżywszy – Anna") == "przezywszy:lived anna:plain"
}
