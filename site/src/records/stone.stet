// A stone is its inscription, and marks that point into it. Marking never changes the inscription.
import json { Json }
import ../reading/words { Word }

pub table Kind | label: Str    | is_clue: Bool {
  given_name   | "Given name"  | false
  surname      | "Surname"     | false
  maiden_name  | "Maiden name" | false
  birth        | "Born"        | true
  death        | "Died"        | true
  age          | "Age"         | true
}

// The bytes of the inscription from `start` up to `end`.
pub data Passage { start: Size, end: Size }

pub fn Passage.overlaps(self, other: Passage) -> Bool { @start < other.end and other.start < @end }
pub fn Passage.covers(self, word: Word) -> Bool { @start < word.end and word.start < @end }

pub data Mark {
  person: Size,  // People are numbered from 0.
  kind: Kind,
  passage: Passage,
  // What the volunteer takes the words to mean, if they aren't to be read as they're carved.
  read_as: Text = "",
  // A clue that's set aside is still listed, but doesn't narrow any date.
  is_set_aside: Bool = false,
}

// Whom some words are marked for. A surname is often carved once for everyone.
pub type Target = person(Size) | everyone

pub const most_people = 99
pub type PersonCount = Int where 1 <= it <= most_people

pub data Stone {
  // Stones are listed in the order of their numbers.
  number: u32 = 1,
  place: Text = "",
  inscription: Text = "",
  person_count: PersonCount = 1,
  marks: List<Mark> = [],
} where marks.all(mark => mark.person < person_count)

pub Stone is Json

// A stone, and the id that it's saved under.
pub data Listed { key id: Text, stone: Stone }

pub fn Stone.title(self) -> Text {
  if @place.is_blank() { "Stone {@number}" } else { @place }
}

pub fn Stone.people(self) -> List<Size> {
  claim result.size == @person_count and every at, person in result { person == at }

  List.filled_by(@person_count, person => person)
}

// The whole words that a passage touches, as they were typed.
pub fn carved(inscription: Str, words: [Word], passage: Passage) -> Str {
  first = words.first_where(word => passage.covers(word)) else return ""
  last = words.last_where(word => passage.covers(word)) else return ""
  inscription.slice(first.start, last.end) else panic("these aren't the inscription's words")
}

// Everyone is those who are on the stone now, and each of them gets a mark of their own.
pub fn Stone.mark_for(edit self, target: Target, kind: Kind, passage: Passage) {
  require target is not :person(number) or number < @person_count
  claim identical(self, Stone { ..old self, marks: @marks })

  // Those who were chosen get the mark.
  claim every person in 0..@person_count {
    if target == :everyone or target == :person(person) { @has_mark(person, kind, passage) }
  }

  // Nobody else gets it, and nothing else is marked.
  claim every mark in @marks {
    (old @marks).has(mark)
      or (mark == Mark { person: mark.person, kind, passage }
        and (target == :everyone or target == :person(mark.person)))
  }

  // No mark is lost, unless the new one takes its place.
  claim every mark in old @marks {
    @marks.has(mark)
      or (mark.kind == kind
        and mark.passage.overlaps(passage)
        and (target == :everyone or target == :person(mark.person)))
  }

  for person in 0..@person_count {
    if target == :everyone or target == :person(person) { @add_mark(person, kind, passage) }
  }
}

// The new mark takes the place of any that it overlaps and that says the same of the same person.
// That's how "70" is widened to "w 70 roku życia".
pub fn Stone.add_mark(edit self, person: Size, kind: Kind, passage: Passage) {
  require person < @person_count
  claim identical(self, Stone { ..old self, marks: @marks })
  claim @has_mark(person, kind, passage)
  claim every mark in @marks {
    (old @marks).has(mark) or mark == Mark { person, kind, passage }
  }

  claim every mark in old @marks {
    if mark.person != person or mark.kind != kind or not mark.passage.overlaps(passage) {
      @marks.has(mark)
    }
  }

  if @has_mark(person, kind, passage) { return }
  @marks.retain(
    mark => mark.person != person or mark.kind != kind or not mark.passage.overlaps(passage)
  )
  @marks.push(Mark { person, kind, passage })
}

pub fn Stone.has_mark(self, person: Size, kind: Kind, passage: Passage) -> Bool {
  claim result
    == @marks.map(mark => (mark.person, mark.kind, mark.passage)).has((person, kind, passage))

  @marks.any(mark => mark.person == person and mark.kind == kind and mark.passage == passage)
}

pub fn Stone.remove_mark(edit self, mark: Mark) {
  claim @inscription == old @inscription
  claim every other: Mark {
    @marks.has(other) == ((old @marks).has(other) and other != mark)
  }

  @marks.retain(other => other != mark)
}

pub fn Stone.interpret(edit self, mark: Mark, read_as: Str, is_set_aside: Bool) {
  claim @inscription == old @inscription

  // Only this mark changes, and it keeps its person and its words.
  claim if (old @marks).has(mark) { @marks.has(Mark { ..mark, read_as, is_set_aside }) }
  claim @marks.size == old @marks.size
  claim every at, before in old @marks {
    @marks[at] == before
      or (before == mark and @marks[at] == Mark { ..mark, read_as, is_set_aside })
  }

  at = @marks.find(mark) else return
  @marks[at] = Mark { ..mark, read_as, is_set_aside }
}

pub fn Stone.add_person(edit self) {
  claim @inscription == old @inscription and @marks == old @marks

  if @person_count < most_people { @person_count += 1 }
}

// The people after this one move up. A stone always has one person, even with nothing marked.
pub fn Stone.remove_person(edit self, person: Size) {
  require person < @person_count
  claim @inscription == old @inscription

  // The others keep their own marks, and nobody inherits one.
  claim every mark: Mark {
    former_number = if mark.person < person { mark.person } else { mark.person + 1 }
    @marks.has(mark) == (old @marks).any(
      former => former.person == former_number and Mark { ..former, person: mark.person } == mark
    )
  }

  marks = @marks
    .filter(mark => mark.person != person)
    .map(mark => if mark.person > person { Mark { ..mark, person: mark.person - 1 } } else { mark })

  // allow(slow-guard): a stone has only a few dozen marks.
  self = Stone { ..self, marks, person_count: max(@person_count - 1, 1) }
}

// For examples and tests, where a mark is given by its words and not by their position.
pub fn marked_stone(inscription: Str, marks: [(Size, Kind, Str)]) -> Stone {
  var stone = Stone { inscription }
  for (person, kind, words) in marks {
    start = inscription.bytes.find_bytes(words) else panic("the inscription lacks these words")
    if person == stone.person_count { stone.add_person() }
    stone.add_mark(person, kind, Passage { start, end: start + words.size })
  }

  stone
}
