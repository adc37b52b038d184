// A file of stones with all their marks, to keep safe or to pass to another volunteer.
import json { Json }
import ./stone { Stone }

pub data Backup { stones: List<Stone> }
pub Backup is Json

pub fn write_backup(backup: Backup) -> Text {
  // Every inscription and mark reads back exactly.
  claim read_backup(result) == backup

  json.encode(backup)
}

pub fn read_backup(text: Str) -> Backup? { json.try_decode<Backup>(text) }

// The stones that aren't here already. One that differs at all is added beside the other version,
// so nobody's work is overwritten. Each keeps its number, unless that's taken.
pub fn Backup.new_stones(self, here: [Stone]) -> List<Stone> {
  // Afterward there are as many stones of each kind as in the backup, unless more were here.
  claim every wanted: Stone {
    copies(here, wanted) + copies(result, wanted)
      == max(copies(here, wanted), copies(@stones, wanted))
  }

  // Two graves may have the same words, so each stone here accounts for only one in the backup.
  var unmatched = Map<Stone, Int>(), added = List<Stone>()
  for at, known in here {
    invariant every wanted: Stone {
      (unmatched.get(unnumbered(wanted)) else 0) == copies(here[..at], wanted)
    }

    unmatched.get_or_insert(unnumbered(known), 0) += 1
  }

  for at, offered in @stones {
    invariant every wanted: Stone {
      surplus = copies(here, wanted) - copies(@stones[..at], wanted)
      (unmatched.get(unnumbered(wanted)) else 0) == max(surplus, 0)
        and copies(added, wanted) == max(-surplus, 0)
    }

    edit count = unmatched.get_or_insert(unnumbered(offered), 0)
    if count > 0 { count -= 1 } else { added.push(offered) }
  }

  renumbered(added, here)
}

// A stone whose number is taken gets one that no other has, here or among these.
fn renumbered(take added: List<Stone>, here: [Stone]) -> List<Stone> {
  claim result.map(unnumbered) == (old added).map(unnumbered)

  wanted = Set.of(added.map(it => it.number))
  var taken = Set.of(here.map(it => it.number)), spare: u32 = 1
  for edit newcomer in added {
    while taken.has(spare) or wanted.has(spare) { spare += 1 }
    if taken.has(newcomer.number) { newcomer.number = spare }
    taken.add(newcomer.number)
  }

  added
}

// How many of these stones are the same as this one, apart from their numbers.
spec fn copies(stones: [Stone], wanted: Stone) -> Int {
  stones.map(unnumbered).count_of(unnumbered(wanted))
}

fn unnumbered(numbered: Stone) -> Stone {
  claim Stone { ..result, number: numbered.number } == numbered and result.number == 0

  Stone { ..numbered, number: 0 }
}
