import ../records/examples { examples }
import ../records/stone { marked_stone, marks_of }
import ./given_names { known_names }
import ./phrases { guess_at }

const common_names = known_names([])

// A stone that's being checked.
data Desk { stone: Stone, review: Review = Review() }

fn desk_with(inscription: Str) -> Desk { Desk { stone: Stone { inscription } } }

fn Desk.proposal(self) -> Proposal { @review.proposal(@stone, guess_at(@stone, common_names)) }

fn Desk.listed(self) -> List<Text> {
  @proposal().suggestions
    .map(it => "{it.people.map(person => Text("{person}")).join("+")} {it.kind.name} {it.carved}")
}

fn Desk.find(self, words: Str) -> Suggestion {
  @proposal().suggestions.first_where(it => it.carved == words) else panic("it isn't suggested")
}

fn Desk.accept(edit self, chosen: [Suggestion]) {
  people = @proposal().people
  @stone = @review.accept(@stone, people, chosen)
}

fn Desk.accept_all(edit self) { @accept(@proposal().suggestions) }
fn Desk.dismiss(edit self, words: Str) { @review.dismiss(@find(words)) }

fn Desk.give(edit self, words: Str, person: Size) {
  @review.give(@find(words), @proposal().people[person].who)
}

test "accepting everything on the examples gives the marks that were made by hand" {
  example = examples[each(0, 1)]
  var desk = desk_with(example.inscription)
  desk.accept_all()

  // The page knows Helena, but not Helenka.
  if example.number == 2 {
    desk = Desk {
      stone: marked_stone(example.inscription, [
        (0, :given_name, "Józef"), (1, :given_name, "Helenka"),
      ]),
    }

    desk.accept_all()
  }

  expect marks_of(desk.stone).sorted() == marks_of(example).sorted()
  expect desk.stone.person_count == 2 and desk.listed() == []
}

test "a marked name keeps its person, and the others go to those with none, and then to new ones" {
  var stone = marked_stone("Jan\nAnna\nPiotr\nEwa", [(0, :given_name, "Anna")])
  stone.add_person()
  expect Desk { stone }.listed() == ["1 given_name Jan", "2 given_name Piotr", "3 given_name Ewa"]
}

test "a phrase with a marked word gets no suggestion, and uses up its sign" {
  stone = marked_stone("Jan Józef Lis zm. 3 V 1912\n6 V 1912\nżył lat 70", [
    (0, :given_name, "Jan"), (0, :birth, "3"), (0, :age, "70"),
  ])
  expect Desk { stone }.listed() == ["0 surname Lis"]
}

test "with no name, the clues are for the first person" {
  expect desk_with("RODZINA KOTÓW\nzm. 1900").listed() == ["0 surname KOTÓW", "0 death 1900"]
}

test "a shared surname is for each person who has no other" {
  expect desk_with("Jan i Anna Kowalscy\nPiotr Lis").listed().has("0+1 surname Kowalscy")
  listed = desk_with("Jan i Anna Kowalscy\nPiotr i Ewa Nowakowie").listed()
  expect listed.has("0+1 surname Kowalscy") and listed.has("2+3 surname Nowakowie")

  var stone = marked_stone("Jan\nkot\nŁĘCCY", [(0, :surname, "kot")])
  expect Desk { stone }.listed() == ["0 given_name Jan"]
  stone.add_person()
  expect Desk { stone }.listed() == ["0 given_name Jan", "1 surname ŁĘCCY"]
}

test "someone whose suggestions are dismissed isn't added, and takes nobody's place" {
  var desk = desk_with("Fundator Piotr Lis\nJan i Anna Kowalscy\nAve Maria")
  for words in ["Lis", "Piotr", "Maria"] { desk.dismiss(words) }
  desk.accept_all()
  expect marks_of(desk.stone)
    == ["0 given_name Jan", "0 surname Kowalscy", "1 given_name Anna", "1 surname Kowalscy"]
  expect desk.stone.person_count == 2 and desk.listed() == []
}

test "accepting the third person's date first adds only them, and their name follows it" {
  var desk = desk_with("Jan\nAnna\nPiotr zm. 1900")
  desk.accept([desk.find("1900")])
  expect desk.stone.person_count == 2 and marks_of(desk.stone) == ["1 death 1900"]
  expect desk.listed() == ["0 given_name Jan", "2 given_name Anna", "1 given_name Piotr"]
}

test "a suggestion that's given to someone stays theirs when they get another number" {
  var desk = desk_with("Jan zm. 1900\nAnna\nPiotr")
  desk.give("1900", 1)
  desk.accept([desk.find("Piotr")])
  expect desk.listed() == ["0 given_name Jan", "2 death 1900", "2 given_name Anna"]
}

test "nothing is marked for someone whom the stone has no room for" {
  var desk = desk_with("Jan zm. 1900\n".repeat(99) + "Anna zm. 1910")
  desk.accept_all()
  expect desk.stone.person_count == 99 and desk.stone.marks.size == 198
  expect desk.listed() == ["99 given_name Anna", "99 death 1910"]
}

const lines = [
  "Jan Kot",
  "Anna z Żaków",
  "Piotr i Ewa Lisowie",
  "z Sowów Maria",
  "ŁĘCCY",
  "1901–1974",
  "zm. 1920",
  "żył lat 70",
  "RODZINA NOWAKÓW",
  "Adam",
  "Pokój ich duszom",
]

type Lines = List<u8> where it.size <= 8

// Each person's marks, whatever order the people are in.
fn marks_by_person(stone: Stone) -> List<List<(Size, Text)>> {
  stone.people()
    .map(
      person => stone.marks
        .filter(mark => mark.person == person)
        .map(mark => (mark.passage.start, Text(mark.kind.name)))
        .sorted()
    )
    .sorted()
}

test "accepting one at a time, in any order, gives the people that Accept all does" (
  picks: Lines,
  order: [u8; 5],
) {
  var all_at_once = desk_with(picks.map(pick => lines[pick % lines.size]).join("\n"))
  var one_by_one = copy all_at_once
  suggestions = all_at_once.proposal().suggestions
  all_at_once.accept_all()
  for turn in 0..suggestions.size {
    left = one_by_one.proposal().suggestions
    expect left.size == suggestions.size - turn
    one_by_one.accept([left[order[turn % 5] % left.size]])
  }

  expect marks_by_person(one_by_one.stone) == marks_by_person(all_at_once.stone)
}

const scraps = [
  "Jan", "Maja", "Lis", "ŁĘCCY", "z", "domu", "Żaków", "rodzina", "ur.", "zm.", "†", "*", "3",
  "70lat", "V", "I", "maja", "1912", "1912r", "????", "?", "ok.", "1ok", "w", "żył", "lat", "roku",
  "dnia", "i", "pół", "sie", "ż.", "–", "..", "(", "\n", "\n",
]

type Scraps = List<(u8, Bool)> where it.size <= 24

test "any jumble of words gives suggestions that are accepted as if by hand" (
  picks: Scraps,
  marked: List<(u8, Kind)>,
) {
  text = picks
    .map(
      ((pick, is_run_on)) => Text("{scraps[pick % scraps.size]}{if is_run_on { "" } else { " " }}")
    )
    .join("")
  var desk = desk_with(text)
  all_words = words_of(text)
  for (at, kind) in marked[..min(marked.size, 2)] {
    word = all_words.get(at) else continue
    desk.stone.add_mark(0, kind, Passage { start: word.start, end: word.end })
  }

  // The list tells its rows apart by where they start.
  proposal = desk.proposal()
  expect Set.of(proposal.suggestions.map(it => it.passage.start)).size == proposal.suggestions.size

  var by_hand = copy desk.stone
  for person in 0..proposal.people.size {
    if person == by_hand.person_count { by_hand.add_person() }
    for it in proposal.suggestions.filter(suggestion => suggestion.people.has(person)) {
      first = all_words.first_where(word => it.passage.covers(word)) else panic("it has a word")
      last = all_words.last_where(word => it.passage.covers(word)) else panic("it has a word")
      by_hand.mark_for(:person(person), it.kind, Passage { start: first.start, end: last.end })
    }
  }

  desk.accept_all()
  expect desk.stone == by_hand
}
