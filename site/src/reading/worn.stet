// A question mark stands for one worn digit, which could be any of the ten.

const zero: u8 = '0'

// Whether a number could have been carved as these digits, read from the last one back.
pub spec fn could_be(carved: [u8], number: Int) -> Bool {
  digit = carved.last() else return number == 0
  number >= 0
    and (digit == '?' or Int(digit) == zero + number % 10)
    and could_be(carved[..carved.size - 1], number / 10)
}

// Every number that the digits could be, in order.
pub fn readings(carved: [u8]) -> List<Int> {
  require carved.size <= 4

  // No digit is guessed, and no legible digit is changed.
  claim every number: Int { result.has(number) == could_be(carved, number) }

  last = carved.last() else return [0]
  var numbers = List<Int>()
  earlier = readings(carved[..carved.size - 1])
  for at, tens in earlier {
    invariant every number: Int {
      numbers.has(number) == (could_be(carved, number) and earlier[..at].has(number / 10))
    }

    numbers += with_last_digit(tens, last)
  }

  numbers
}

fn with_last_digit(tens: Int, carved: u8) -> List<Int> {
  require tens >= 0
  claim every number: Int {
    result.has(number)
      == (number >= 0
        and number / 10 == tens
        and (carved == '?' or Int(carved) == zero + number % 10))
  }

  List
    .filled_by(10, digit => tens * 10 + digit)
    .filter(number => carved == '?' or Int(carved) == zero + number % 10)
}

// Lists a few choices, as in "3, 13 or 23", and sums up many.
pub fn choices(names: [Text]) -> Text {
  last = names.last() else return "nothing"
  if names.size == 1 { return last }
  if names.size > 4 { return "any of {names.size} from {names[0]} to {last}" }
  "{names[..names.size - 1].join(", ")} or {last}"
}

pub fn number_choices(numbers: [Int]) -> Text { choices(numbers.map(number => "{number}")) }

expect readings("1912") == [1912]
expect readings("?3") == [3, 13, 23, 33, 43, 53, 63, 73, 83, 93]
expect number_choices(readings("18?2")) == "any of 10 from 1802 to 1892"
expect number_choices([3, 13, 23]) == "3, 13 or 23"
