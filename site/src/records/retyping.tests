import random
import ./stone { Kind, Passage, marked_stone, marks_of }

const jan = marked_stone("Jan Żak zm. 19?2 żył lat 70", [
  (0, :given_name, "Jan"), (0, :surname, "Żak"), (0, :death, "19?2"), (0, :age, "żył lat 70"),
])

test "marks stay on their words when others are typed around them" {
  expect marks_of(retyped(jan, "Ś.P.\nJan Żak\nzm. 19?2 r.\nżył lat 70\nPokój").stone)
    == marks_of(jan)
}

test "a mark follows a correction of its own words" {
  expect marks_of(retyped(jan, "Józef Żuk zm. 1912 żył lat około 71").stone)
    == ["0 given_name Józef", "0 surname Żuk", "0 death 1912", "0 age żył lat około 71"]
}

test "a mark goes when its words do" {
  expect marks_of(retyped(jan, "Anna zm. 19?2").stone) == ["0 death 19?2"]
  expect retyped(jan, "").stone.marks.is_empty()
}

test "a volunteer's reading lasts only as long as the words that it's about" {
  var stone = copy jan
  stone.interpret(stone.marks[2], "1902", true)
  expect retyped(stone, "† " + stone.inscription).stone.marks[2].read_as == "1902"
  expect retyped(stone, stone.inscription.replace("?", "1")).stone.marks[2] == jan.marks[2]
}

// Words that aren't on Jan's stone.
type Addition = nothing | word | line | cross

table text_of(addition: Addition) -> Str {
  :nothing => " "
  :word    => " śp "
  :line    => "\nŁucja ur 1850\n"
  :cross   => "†"
}

test "marks stay on their words whatever is typed between them, or taken out again" (
  additions: [Addition; 5],
) {
  [a, b, c, d, e] = additions.map(text_of) else panic("there are five")
  longer = retyped(jan, "{a}Jan{b}Żak{c}zm. 19?2{d}żył lat 70{e}").stone
  expect marks_of(longer) == marks_of(jan)
  expect retyped(longer, jan.inscription).stone == jan
}

test "a mark doesn't take in a line that's typed above it and begins alike" {
  stone =
    marked_stone("Anna\nz Żaków\n3.V.1912", [(0, :maiden_name, "z Żaków"), (0, :death, "3.V.1912")])
  expect marks_of(retyped(stone, "Anna\nz Nowaków\nz Żaków\n3.V.1912").stone) == marks_of(stone)
  expect marks_of(retyped(stone, "Anna\nz Żaków\n3.I.1850\n3.V.1912").stone) == marks_of(stone)
}

test "deleting one person's date doesn't unmark the next person's" {
  stone = marked_stone("3 V 1850\n3 V 1912", [(0, :death, "3 V 1850"), (1, :death, "3 V 1912")])
  expect marks_of(retyped(stone, "3 V 1912").stone) == ["1 death 3 V 1912"]
}

// These begin alike, end alike, and have each other's words in them.
const phrases: List<Text> = [
  "3 V 1850", "3 V 1912", "3 VI 1912", "3.V.1912", "3.I.1850", "żył lat 70", "żył lat 7",
  "żył 2 lata", "z Żaków", "z Nowaków", "Jan Józef", "Jan Maria",
]

// A stone on which each phrase is marked for a person of its own. An empty one is left out, so the
// others keep their people.
fn stone_with(phrases_on_it: [Text], between: Str, opening: Str = "Jan zm. ") -> Stone {
  var stone = Stone { inscription: opening, person_count: phrases_on_it.size }
  for person, phrase in phrases_on_it {
    if phrase.is_empty() { continue }
    start = stone.inscription.size
    stone.inscription += "{phrase}{between}"
    stone.add_mark(person, :age, Passage { start, end: start + phrase.size })
  }

  stone
}

fn with_readings(take stone: Stone) -> Stone {
  for edit mark in stone.marks { mark.read_as = "reading {mark.person}" }
  stone
}

test "whichever phrases are typed in or deleted, the rest keep their marks and readings" (
  seed: u64,
  is_kept: [Bool; 5],
) {
  var order = copy phrases, shuffler = random.new(seed)
  shuffler.shuffle(edit order)
  kept = List.filled_by(5, at => if is_kept[at] { order[at] } else { Text("") })
  for between in ["\n", " ", " r.\nzm. "] {
    short = with_readings(stone_with(kept, between, opening: ""))
    long = with_readings(stone_with(order[..5], between, opening: ""))
    expect retyped(long, short.inscription).stone == short
    expect retyped(short, long.inscription).stone
      == Stone { ..long, marks: long.marks.filter(mark => is_kept[mark.person]) }
  }
}

type Gap = space | spaces | tab | line | windows_line | blank_line | hard_space

table spacing(gap: Gap) -> Str {
  :space        => " "
  :spaces       => "   "
  :tab          => "\t"
  :line         => "\n"
  :windows_line => "\r\n"
  :blank_line   => " \n\n "
  :hard_space   => "\u{a0}"
}

test "however the words are spaced, each mark keeps its reading and stays set aside" (
  gaps: [Gap; 7],
  is_set_aside: Bool,
) {
  var stone = with_readings(stone_with(phrases, "\n", opening: "")), respaced = ""
  for edit mark in stone.marks { mark.is_set_aside = is_set_aside }
  for at, word in words_of(stone.inscription) { respaced += word.text + spacing(gaps[at % 7]) }

  corrected = retyped(stone, respaced).stone
  expect corrected.marks.map(mark => (mark.read_as, mark.is_set_aside))
    == stone.marks.map(mark => (mark.read_as, is_set_aside))
  expect retyped(corrected, stone.inscription).stone == stone
}

test "splitting or joining a mark's words loses its reading, though only spaces were typed" {
  stone = with_readings(stone_with(["3 V 1912"], "", opening: ""))
  corrected = retyped(stone, each("3 V 19 12", "3 V1912", "3V 19 12")).stone
  expect corrected.marks.map(mark => mark.read_as) == [""]
}

// What can be done to the words of a mark.
pub type Edit = leave | respace | alter | split | join | extend | delete

fn edited(phrase: Str, how: Edit) -> Text {
  match how {
    :leave => phrase
    :respace => phrase.replace(" ", " \n")
    :alter => phrase.replace("19", "18")
    :split => phrase.replace("19", "19 ")
    :join => phrase.replace(" ", "")
    :extend => phrase.replace(" ", " r. ")
    :delete => ""
  }
}

// Each marked date, its reading, and whether it's set aside.
const dates = [
  ("I 1901", "", false), ("V 1902", "1912", false), ("X 1903", "", true), ("XI 1904", "1914", true),
]

pub fn inscription_after(edits: [Edit]) -> Text {
  List.filled_by(dates.size, at => "{edited(dates[at].0, edits[at])};").join("")
}

pub fn dated_stone() -> Stone {
  var stone = marked_stone(
    inscription_after([Edit.leave; 4]),
    dates.map(date => (Size(0), Kind.death, date.0)),
  )
  for at, (_, reading, is_set_aside) in dates {
    stone.interpret(copy stone.marks[at], reading, is_set_aside)
  }

  stone
}

// A mark that's deleted counts only as that, whatever else it had.
pub fn losses_after(edits: [Edit]) -> Losses {
  var lost = Losses {}
  for at, (_, reading, is_set_aside) in dates {
    if edits[at] == :delete { lost.marks += 1 }
    if edits[at] is :leave | :respace | :delete { continue }
    if not reading.is_empty() { lost.readings += 1 }
    if is_set_aside { lost.set_aside += 1 }
  }

  lost
}

test "whatever is done to each mark's words, just what was lost is counted" (edits: [Edit; 4]) {
  expect retyped(dated_stone(), inscription_after(edits)).losses == losses_after(edits)
}

// With so few words, a new one is often the same as an old one in another place.
table Bit | text: Str {
  three   | "3"
  five    | "5"
  years   | "lat"
  stop    | "."
}

type Bits = List<Bit> where 1 <= it.size <= 5

fn spelled(bits: [Bit]) -> Text { bits.map(bit => Text(bit.text)).join(" ") }

// Every phrase of so many words.
fn phrases_of(size: Int) -> List<Text> {
  var all = Bit.all.map(bit => Text(bit.text))
  for _ in 1..size {
    all = all.flat_map(start => Bit.all.map(bit => Text("{start} {bit.text}")))
  }

  all
}

test "when some of a mark's words are replaced by as many others, it covers them all" (
  earlier: Bits,
  own: Bits,
  later: Bits,
) {
  for between in ["\n", " "] {
    stone = stone_with([spelled(earlier), spelled(own), spelled(later)], between)
    for typed in phrases_of(own.size) {
      wanted = stone_with([spelled(earlier), typed, spelled(later)], between)
      expect (stone.inscription, retyped(stone, wanted.inscription))
        == (stone.inscription, Correction { stone: wanted, losses: Losses {} })
    }
  }
}

test "marks on lines of their own cover all their words, when each is retyped word for word" (
  lines: [(Bits, [Bit; 5]); 3],
) {
  // The line's number keeps its phrase from passing for another that has moved.
  stone = stone_with(List.filled_by(3, at => "{spelled(lines[at].0)} {at}"), "\n")
  wanted =
    stone_with(List.filled_by(3, at => "{spelled(lines[at].1[..lines[at].0.size])} {at}x"), "\n")
  expect retyped(stone, wanted.inscription).stone == wanted
}

test "however a mark's words are retyped, it covers them all or is counted as removed" (own: Bits) {
  for (between, inside) in [(" ", " "), ("\n", "\n"), (". ", " ")] {
    stone = stone_with(["Kot", spelled(own), "Amen"], between)
    for phrase in [1, 2, 3, 4].flat_map(phrases_of) {
      // These are the old words with others beside them, which stay outside the mark.
      if "{between.trim()} {phrase} {between}".contains(spelled(own)) { continue }
      wanted = stone_with(["Kot", phrase.replace(" ", inside), "Amen"], between)
      correction = retyped(stone, wanted.inscription)
      (kept, typed) = (correction.stone.marks, wanted.marks[1].passage)
      if kept is [_, mark, _] {
        // Where a full stop ended the mark and another stood beside it, either may be the one
        // that's left.
        words = words_of(wanted.inscription)
        stop = if between == ". " and own.has(:stop) { "." } else { "" }
        extra = words.filter(word => mark.passage.covers(word) and not typed.covers(word))
        is_whole = mark.passage.start <= typed.start and typed.end <= mark.passage.end
        expect (wanted.inscription, is_whole, extra.filter(word => word.text != stop))
          == (wanted.inscription, true, [])
      }

      expect (kept.first(), kept.last()) == (wanted.marks.first(), wanted.marks.last())
      expect correction.losses.marks == 3 - kept.size
    }
  }
}

const ages = [
  "3 lata", "3 lata 5 mies.", "1 rok 3 mies.", "żył lat 3", "żył 3 dni", "żył lat 5 i 3 dni",
  "5 dni",
]

const deaths = ["3 V 1912", "5 V 1913", "3.5.1944", "11.3.1944", "1912", "V 1912", "3 maja"]

test "when a date and the age below it are both retyped, neither is left on part of its words" {
  (death, age) = (deaths[each(0..deaths.size)], ages[each(0..ages.size)])
  stone = stone_with([death, age], "\n")
  for new_death in deaths.filter(it => not it.contains(death)) {
    for new_age in ages.filter(it => not it.contains(age)) {
      wanted = stone_with([new_death, new_age], "\n")
      strays = retyped(stone, wanted.inscription).stone.marks.filter(it => not wanted.marks.has(it))
      expect (wanted.inscription, strays) == (wanted.inscription, [])
    }
  }
}

test "a mark that's corrected outlasts a correction beside it" {
  stone = marked_stone("zm. 1912 r.\nżył lat 70", [(0, :death, "1912"), (0, :age, "żył lat 70")])
  expect marks_of(retyped(stone, "zm. 1912 roku\nżył lat 71").stone)
    == ["0 death 1912", "0 age żył lat 71"]

  pair = stone_with(["3 V 1912", "żył lat 70"], each(" ", "\n"))
  shifted = pair.inscription.replace("3 V", "V").replace("70", "około 70")
  expect marks_of(retyped(pair, shifted).stone) == ["0 age V 1912", "1 age żył lat około 70"]
}

test "a corrected mark may be wrapped, but doesn't take in a line that's typed after it" {
  stone = stone_with(["żył 2 lata i 5 dni"], "\n")
  expect marks_of(retyped(stone, "Jan zm. żył 2 lata\n3 mies. i 5 dni").stone)
    == ["0 age żył 2 lata\n3 mies. i 5 dni"]
  expect retyped(stone_with(["Kowalsi"], "\n"), "Jan zm. Kowalski\nlekarz").losses.marks == 1
}

test "a full stop that's typed inside a mark isn't taken for the one after it" {
  stone = stone_with(["1912"], ".")
  expect retyped(stone, "Jan zm. 3.5.1913.").losses.marks == 1
}
