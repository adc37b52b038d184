test "worn digits and Polish letters stay inside their words" {
  expect words_of("†3.V.18?2r.\n ŻYŁ\u{a0}lat 7?").map(word => word.text).join("|")
    == "†|3|.|V|.|18?2r|.|ŻYŁ|lat|7?"
  expect words_of("Wis\u{301}niewska").size == 1
}

test "each word is the text at its position" (text: Text) {
  for word in words_of(text) { expect text.slice(word.start, word.end) == word.text }
}

test "terms lose their accents and plain signs, and nothing else" {
  expect terms_of("ŻYŁA ~70-tym, 18?2r. ?II").join("|") == "zyla|~|70|tym|18?2|r|?ii"
  expect terms_of("Z\u{307}YŁ") == ["zyl"]
}
