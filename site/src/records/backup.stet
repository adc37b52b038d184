// A file of stones with all their marks, to keep safe or to pass to another volunteer.
import json { Json }
import ./stone { Stone }

pub data Backup { stones: List<Stone> }
pub Backup is Json

pub fn write_backup(backup: Backup) -> Text {
  // Every inscription and mark reads back exactly.
  claim read_backup(result) == backup

  json.encode(backup)
}

pub fn read_backup(text: Str) -> Backup? { json.try_decode<Backup>(text) }

// The stones that aren't here already. One that differs at all is added beside the other version,
// so nobody's work is overwritten. Each keeps its number, unless that's taken.
pub fn Backup.new_stones(self, here: [Stone]) -> List<Stone> {
  // Every stone that isn't here arrives, with nothing changed but its number.
  claim result.map(unnumbered)
    == @stones.map(unnumbered).filter(it => not here.map(unnumbered).has(it))

  known = Set.of(here.map(unnumbered))
  var taken = Set.of(here.map(it => it.number)), spare: u32 = 1
  var added = @stones.filter(it => not known.has(unnumbered(it)))
  for edit newcomer in added {
    while taken.has(spare) { spare += 1 }
    if taken.has(newcomer.number) { newcomer.number = spare }
    taken.add(newcomer.number)
  }

  added
}

fn unnumbered(numbered: Stone) -> Stone {
  claim Stone { ..result, number: numbered.number } == numbered and result.number == 0

  Stone { ..numbered, number: 0 }
}
