import ./day_set { DaySet }
import ./lifespan { lived, year }

// Each group as the positions of its clues, such as "0 2".
fn groups(clues: [Clue]) -> List<Text> {
  evidence = List.filled_by(clues.size, i => Evidence { mark_id: i, clue: clues[i] })
  contradictions(evidence).map(group => group.map(piece => "{piece.mark_id}").join(" ")).sorted()
}

test "clues that agree aren't reported" {
  expect groups([]).is_empty()
  expect groups([:born(year(1842)), :died(year(1912)), lived(70)]).is_empty()
}

test "three clues are shown together when any two of them agree" {
  expect groups([:born(year(1850)), :died(year(1912)), lived(70)]) == ["0 1 2"]
}

test "a clue that plays no part is left out" {
  expect groups([:born(year(1842)), :died(year(1912)), :born(year(1843))]) == ["0 2"]
}

test "separate and overlapping contradictions are each reported" {
  expect groups([:born(year(1842)), lived(70), :born(year(1843)), lived(71)]) == ["0 2", "1 3"]
  expect groups([lived(70), lived(71), lived(72)]) == ["0 1", "0 2", "1 2"]
}

test "a date that the calendar lacks stands alone" {
  expect groups([lived(70), :died(DaySet.of([]))]) == ["1"]
}

type Few = u16 where it <= 3
type Sketch = birth(Few) | death(Few) | age(Few)

test "a group agrees as soon as any one of its clues is dropped" (sketches: [Sketch; 5]) {
  evidence = List.filled_by(5, mark_id => Evidence { mark_id, clue: clue_for(sketches[mark_id]) })
  for group in contradictions(evidence) {
    for piece in group {
      expect not leaves_no_date(group.filter(other => other != piece))
    }
  }
}

fn clue_for(sketch: Sketch) -> Clue {
  match sketch {
    :birth(offset) => :born(year(1900 + offset))
    :death(offset) => :died(year(1902 + offset))
    :age(years) => lived(years)
  }
}
