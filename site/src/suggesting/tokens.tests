fn roles(inscription: Str) -> Text {
  Tokens(inscription).all.map(token => Text("{token.term}:{token.role.name}")).join(" ")
}

test roles {
  ""                          => ""
  "ZM. ok. 3 V 19?2r."        => "zm:died ok:hedge 3:number v:month 19?2:number r:unit"
  "żył lat pięć i pół"        => "zyl:lived lat:unit piec:spelled i:month pol:spelled"
  "urodziła się ~1850"        => "urodzila:born sie:plain ~:hedge 1850:number"
  "Ś. † P. † Ś+P"             => "s:plain †:plain p:plain †:died s:plain +:plain p:plain"
  "oko-\nło z górą"           => "okolo:hedge z_gora:hedge"
  "Kowal-\nski 19-\n12"       => "kowal:plain ski:plain 19:number 12:number"
  "J?ZEF OK?ŁO M?JA Krak?wie" => "j?zef:plain ok?lo:worn m?ja:worn krak?wie:plain"
}

test "a token has its line, and the punctuation after it" {
  tokens = Tokens("(Jan,\n\n1901 r. – 1974)")
  expect tokens.all.map(token => token.line) == [0, 2, 2, 2]
  expect tokens.all.map(token => token.punctuation()) == [",", "", ".–", ")"]
  expect tokens.at(-1).punctuation() == "(" and tokens.at(4).term == ""
}

test "no text makes it panic" (text: Text) { _ = Tokens(text) }
