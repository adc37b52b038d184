// An example of each of README.md's rules for a correction, and of each reason to remove a mark.
// retyping.tests tries the rules on many more.
import ./retyping { retyped }
import ./stone { Kind, carved, marked_stone }

// The words of each mark that's left, when those in square brackets are marked and then retyped.
fn marks_after(bracketed: Str, typed: Str) -> Text {
  marks = bracketed.split('[').list()[1..].map(it => (Size(0), Kind.age, it.cut(']').0))
  corrected = retyped(marked_stone(bracketed.replace("[", "").replace("]", ""), marks), typed).stone
  corrected.marks.map(it => Text("[{carved(typed, words.words_of(typed), it.passage)}]")).join(" ")
}

test "rule 1: an untouched mark stays on its words" {
  expect marks_after("żył [3 dni]", "żył 2 lata 3\ndni Amen") == "[3\ndni]"
}

test "rule 2: a mark covers as many words as replace its own" {
  expect marks_after("[3 lata 5 mies.]", "1 rok 3 mies.") == "[1 rok 3 mies.]"
  expect marks_after("zm. [3 V 1912] r", "zm. 3 V 1913 roku") == "[3 V 1913]"
  expect marks_after("[5] [3]", "3 3") == "[3] [3]"
}

test "rule 3: a mark grows or shrinks with its words, if it's clear where they end" {
  expect marks_after("zm. [3 V 19?2]", "zm. 3 V 1912 r.") == "[3 V 1912 r.]"
  expect marks_after("[3 V 1912] r", "3 1912") == "[3 1912]"
  expect marks_after("[3 V 1912]\nAmen", "3 1912\nPokój") == "[3 1912]"
  expect marks_after("[3 1912] r", "3 V 1912 roku") == "[3 V 1912]"
}

test "rule 4: otherwise it's removed" {
  (bracketed, typed) = each(
    ("zm. [1912]", "zm."),
    ("zm. [3 V 1912] r", "zm. 3 V 1913 w Łodzi"),
    ("zm. [1912].", "zm. 3.5.1913."),
    ("Jan [Kowalsi]", "Jan Kowalski\nlekarz"),
    ("[3 V 1912]", "3 VI 1912 r"),
    ("[3 V 1912]\nAmen", "3 1912 Pokój"),
    ("[3 V 1912] r", "3 1912 roku"),
  )
  expect marks_after(bracketed, typed) == ""
}
