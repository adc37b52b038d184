// Corrects an inscription, and counts what that costs its marks. following.stet says where they go.
import ../reading/words { words_of }
import ./changes { Change, texts_under }
import ./following { Comparison }
import ./stone { Mark, Stone }

// The words that a mark covers, without the spaces and line breaks between them.
spec fn wording_of(mark: Mark, inscription: Str) -> [Text] {
  words_of(inscription).filter(word => mark.passage.covers(word)).map(word => word.text)
}

spec fn readings_in(marks: [Mark]) -> Int { marks.count(mark => mark.read_as != "") }
spec fn set_aside_in(marks: [Mark]) -> Int { marks.count(mark => mark.is_set_aside) }

// How many marks a correction dropped, and how many of the rest lost their reading, or are no
// longer set aside.
pub data Losses { marks: Int = 0, readings: Int = 0, set_aside: Int = 0 }
pub data Correction { stone: Stone, losses: Losses }

// A mark is dropped if there's no telling which of the new words are its own.
pub fn retyped(stone: Stone, inscription: Str) -> Correction {
  spec kept = result.stone.marks
  claim result.stone == Stone { ..stone, inscription, marks: result.stone.marks }

  // A mark never passes to another person or kind, and keeps its reading only with its words.
  claim every mark in kept {
    stone.marks.any(
      former => former.person == mark.person
        and former.kind == mark.kind
        and if wording_of(former, stone.inscription) == wording_of(mark, inscription) {
          mark.read_as == former.read_as and mark.is_set_aside == former.is_set_aside
        } else {
          mark.read_as == "" and not mark.is_set_aside
        }
    )
  }

  // Whatever has gone is counted, either by itself or as a mark that was dropped.
  claim result.losses.marks == stone.marks.size - kept.size
  claim 0
    <= readings_in(stone.marks) - readings_in(kept) - result.losses.readings
    <= result.losses.marks
  claim 0
    <= set_aside_in(stone.marks) - set_aside_in(kept) - result.losses.set_aside
    <= result.losses.marks

  (before, after) = (words_of(stone.inscription), words_of(inscription))
  comparison = Comparison(stone, inscription, Change { before, after })
  var marks = List<Mark>(), losses = Losses {}
  for at, mark in stone.marks {
    invariant 0
      <= readings_in(stone.marks[..at]) - readings_in(marks) - losses.readings
      <= losses.marks
    invariant 0
      <= set_aside_in(stone.marks[..at]) - set_aside_in(marks) - losses.set_aside
      <= losses.marks

    passage = comparison.moved(mark.passage) else {
      losses.marks += 1
      continue
    }

    prove texts_under(mark.passage, before) == wording_of(mark, stone.inscription)
    prove texts_under(passage, after) == wording_of(Mark { ..mark, passage }, inscription)
    if texts_under(mark.passage, before) == texts_under(passage, after) {
      marks.push(Mark { ..mark, passage })
    } else {
      // What the volunteer made of the old words mustn't hide the new ones.
      marks.push(Mark { person: mark.person, kind: mark.kind, passage })
      if not mark.read_as.is_empty() { losses.readings += 1 }
      if mark.is_set_aside { losses.set_aside += 1 }
    }
  }

  Correction { stone: Stone { ..stone, inscription, marks }, losses }
}
