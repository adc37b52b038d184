// Wears off each digit whose turn in `is_worn` is true.
pub fn with_worn_digits(text: Str, is_worn: [Bool]) -> Text {
  var worn = "", digits_seen = 0
  for sign in text.chars {
    worn.push_char(if sign.is_digit() and is_worn.get(digits_seen) == true { '?' } else { sign })
    if sign.is_digit() { digits_seen += 1 }
  }

  worn
}
