// A file of stones with all their marks, to keep safe or to pass to another volunteer.
import json { Json }
import ./stone { Stone }

pub data Backup { stones: List<Stone> }
pub Backup is Json

pub fn write_backup(backup: Backup) -> Text {
  // Every inscription and mark reads back exactly.
  claim read_backup(result) == backup

  json.encode(backup)
}

pub fn read_backup(text: Str) -> Backup? { json.try_decode<Backup>(text) }

// The stones that aren't here already. One that differs at all is added beside the other version,
// so nobody's work is overwritten. Each keeps its number, unless that's taken.
pub fn Backup.new_stones(self, here: [Stone]) -> List<Stone> {
  // Afterward there are as many stones of each kind as in the backup, unless more were here.
  claim every wanted: Stone {
    copies(here, wanted) + copies(result, wanted)
      == max(copies(here, wanted), copies(@stones, wanted))
  }

  known = Set.of(here.map(unnumbered))
  var taken = Set.of(here.map(it => it.number)), spare: u32 = 1
  var added = @stones.filter(it => not known.has(unnumbered(it)))
  for edit newcomer in added {
    while taken.has(spare) { spare += 1 }
    if taken.has(newcomer.number) { newcomer.number = spare }
    taken.add(newcomer.number)
  }

  added
}

// How many of these stones are the same as this one, apart from their numbers.
spec fn copies(stones: [Stone], wanted: Stone) -> Int {
  stones.count(it => Stone { ..it, number: 0 } == Stone { ..wanted, number: 0 })
}

fn unnumbered(numbered: Stone) -> Stone {
  claim Stone { ..result, number: numbered.number } == numbered and result.number == 0

  Stone { ..numbered, number: 0 }
}
