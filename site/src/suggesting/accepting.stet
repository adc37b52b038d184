// Turns suggestions into marks.
import ../records/stone { Kind, Mark, Passage, Stone, most_people }

// `people` has the numbers of those whom it's for. Numbers past the stone's own are for new people.
pub data Suggestion { kind: Kind, passage: Passage, carved: Text, people: List<Size> }

pub fn is_unmarked(passage: Passage, stone: Stone) -> Bool {
  not stone.marks.any(mark => mark.passage.overlaps(passage))
}

// Who's on the stone once these are accepted, each by the number that the suggestions give them.
pub fn roll_after(stone: Stone, chosen: [Suggestion]) -> List<Size> {
  var roll = stone.people()
  for person in chosen.flat_map(suggestion => suggestion.people).sorted() {
    if not roll.has(person) and roll.size < most_people { roll.push(person) }
  }

  roll
}

pub fn accepted(stone: Stone, chosen: [Suggestion]) -> Stone {
  require chosen.all(suggestion => is_unmarked(suggestion.passage, stone))

  roll = roll_after(stone, chosen)
  var changed = Stone { ..stone, person_count: roll.size }
  for number, person in roll {
    for suggestion in chosen {
      if suggestion.people.has(person) {
        changed.add_mark(number, suggestion.kind, suggestion.passage)
      }
    }
  }

  changed
}
