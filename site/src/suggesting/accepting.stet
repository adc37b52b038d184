// Turns suggestions into marks.
import ../records/stone { Kind, Mark, Passage, Stone, most_people }

// `people` has the numbers of those whom it's for. Numbers past the stone's own are for new people.
pub data Suggestion { kind: Kind, passage: Passage, carved: Text, people: List<Size> }

pub fn is_unmarked(passage: Passage, stone: Stone) -> Bool {
  not stone.marks.any(mark => mark.passage.overlaps(passage))
}

spec fn is_for(person: Size, chosen: [Suggestion]) -> Bool {
  chosen.any(suggestion => suggestion.people.has(person))
}

// Who's on the stone once these are accepted, each by the number that the suggestions give them.
pub fn roll_after(stone: Stone, chosen: [Suggestion]) -> List<Size> {
  // Those who are there keep their numbers, and nobody is added who has no suggestion among these.
  claim stone.person_count <= result.size <= most_people
  claim every number, person in result {
    if number < stone.person_count { person == number } else { is_for(person, chosen) }
  }

  claim every person: Size {
    if is_for(person, chosen) and result.size < most_people { result.has(person) }
  }

  var roll = stone.people()
  wanted = chosen.flat_map(suggestion => suggestion.people).sorted()
  for at, person in wanted {
    invariant roll.size == most_people or every done in wanted[..at] { roll.has(done) }

    if not roll.has(person) and roll.size < most_people { roll.push(person) }
  }

  roll
}

spec fn are_apart(chosen: [Suggestion]) -> Bool {
  every one in chosen {
    every other in chosen {
      one.passage == other.passage or not one.passage.overlaps(other.passage)
    }
  }
}

// Whether the stone's person `number` has a mark for each suggestion that's for `person`.
spec fn has_all(stone: Stone, number: Size, person: Size, chosen: [Suggestion]) -> Bool {
  every it in chosen {
    if it.people.has(person) { stone.has_mark(number, it.kind, it.passage) }
  }
}

pub fn accepted(stone: Stone, chosen: [Suggestion]) -> Stone {
  require chosen.all(suggestion => is_unmarked(suggestion.passage, stone))
  spec people = roll_after(stone, chosen)

  // The inscription stays as it is, and so does every mark, with its reading.
  claim identical(result, Stone { ..stone, marks: result.marks, person_count: people.size })
  claim every mark in stone.marks { result.marks.has(mark) }

  // Each new mark is a plain one of a suggestion's words and kind, for one of its people.
  claim every mark in result.marks {
    stone.marks.has(mark) or any it in chosen {
      mark == Mark { person: mark.person, kind: it.kind, passage: it.passage }
        and it.people.has(people[mark.person])
    }
  }

  // Each of its people gets it, so long as no two suggestions have a word in common.
  claim if are_apart(chosen) {
    every number, person in people { has_all(result, number, person, chosen) }
  }

  roll = roll_after(stone, chosen)
  var changed = Stone { ..stone, person_count: roll.size }
  for number, person in roll {
    invariant if are_apart(chosen) {
      every earlier in 0..number { has_all(changed, earlier, roll[earlier], chosen) }
    }

    for at, suggestion in chosen {
      invariant if are_apart(chosen) {
        has_all(changed, number, person, chosen[..at])
          and every earlier in 0..number { has_all(changed, earlier, roll[earlier], chosen) }
      }

      if suggestion.people.has(person) {
        changed.add_mark(number, suggestion.kind, suggestion.passage)
      }
    }
  }

  changed
}
