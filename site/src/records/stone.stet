// A stone is its inscription, and marks that point into it. Marking never changes the inscription.
import json { Json }
import ../reading/words { Word }

pub table Kind | label: Str    | is_clue: Bool {
  given_name   | "Given name"  | false
  surname      | "Surname"     | false
  maiden_name  | "Maiden name" | false
  birth        | "Born"        | true
  death        | "Died"        | true
  age          | "Age"         | true
}

// The bytes of the inscription from `start` up to `end`.
pub data Passage { start: Size, end: Size }

pub fn Passage.overlaps(self, other: Passage) -> Bool { @start < other.end and other.start < @end }
pub fn Passage.covers(self, word: Word) -> Bool { @start < word.end and word.start < @end }

pub data Mark {
  person: Size,  // People are numbered from 0.
  kind: Kind,
  passage: Passage,
  // What the volunteer takes the words to mean, if they aren't to be read as they're carved.
  read_as: Text = "",
  // A clue that's set aside is still listed, but doesn't narrow any date.
  is_set_aside: Bool = false,
}

pub const most_people = 99
pub type PersonCount = Int where 1 <= it <= most_people

pub data Stone {
  // Stones are listed in the order of their numbers.
  number: u32 = 1,
  place: Text = "",
  inscription: Text = "",
  person_count: PersonCount = 1,
  marks: List<Mark> = [],
} where marks.all(mark => mark.person < person_count)

pub Stone is Json

// A stone, and the id that it's saved under.
pub data Listed { key id: Text, stone: Stone }

pub fn Stone.title(self) -> Text {
  if @place.is_blank() { "Stone {@number}" } else { @place }
}

pub fn Stone.people(self) -> List<Size> { List.filled_by(@person_count, person => person) }

// The whole words that a passage touches, as they were typed.
pub fn carved(inscription: Str, words: [Word], passage: Passage) -> Str {
  first = words.first_where(word => passage.covers(word)) else return ""
  last = words.last_where(word => passage.covers(word)) else return ""
  inscription.slice(first.start, last.end) else panic("these aren't the inscription's words")
}

// The new mark takes the place of any that it overlaps and that says the same of the same person.
// That's how "70" is widened to "w 70 roku życia".
pub fn Stone.add_mark(edit self, person: Size, kind: Kind, passage: Passage) {
  require person < @person_count
  claim @inscription == old @inscription
  claim every mark in old @marks {
    if mark.person != person or mark.kind != kind { @marks.has(mark) }
  }

  if @has_mark(person, kind, passage) { return }
  @marks.retain(
    mark => mark.person != person or mark.kind != kind or not mark.passage.overlaps(passage)
  )
  @marks.push(Mark { person, kind, passage })
}

pub fn Stone.has_mark(self, person: Size, kind: Kind, passage: Passage) -> Bool {
  @marks.any(mark => mark.person == person and mark.kind == kind and mark.passage == passage)
}

pub fn Stone.remove_mark(edit self, mark: Mark) {
  claim @inscription == old @inscription

  @marks.retain(other => other != mark)
}

pub fn Stone.interpret(edit self, mark: Mark, read_as: Str, is_set_aside: Bool) {
  claim @inscription == old @inscription

  at = @marks.find(mark) else return
  @marks[at] = Mark { ..mark, read_as, is_set_aside }
}

pub fn Stone.add_person(edit self) {
  claim @inscription == old @inscription

  if @person_count < most_people { @person_count += 1 }
}

// The people after this one move up. A stone always has one person, even with nothing marked.
pub fn Stone.remove_person(edit self, person: Size) {
  require person < @person_count
  claim @inscription == old @inscription

  marks = @marks
    .filter(mark => mark.person != person)
    .map(mark => if mark.person > person { Mark { ..mark, person: mark.person - 1 } } else { mark })

  // allow(slow-guard): a stone has only a few dozen marks.
  self = Stone { ..self, marks, person_count: max(@person_count - 1, 1) }
}

// For examples and tests, where a mark is given by its words and not by their position.
pub fn marked_stone(inscription: Str, marks: [(Size, Kind, Str)]) -> Stone {
  var stone = Stone { inscription }
  for (person, kind, words) in marks {
    start = inscription.bytes.find_bytes(words) else panic("the inscription lacks these words")
    if person == stone.person_count { stone.add_person() }
    stone.add_mark(person, kind, Passage { start, end: start + words.size })
  }

  stone
}
