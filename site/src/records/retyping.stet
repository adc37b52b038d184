// Keeps the marks on their words when an inscription is corrected.
import diff
import ../reading/words { Word, words_of }
import ./stone { Mark, Passage, Stone, carved }

// Some words of the old text, and those that took their place. Either may be empty.
data Change { before: List<Word> = [], after: List<Word> = [] }

// A mark is dropped if there's no telling which of the new words are its own.
pub fn retyped(stone: Stone, inscription: Str) -> Stone {
  claim result == Stone { ..stone, inscription, marks: result.marks }

  // A mark never passes to another person or kind, and keeps its reading only with its words.
  claim every mark in result.marks {
    stone.marks.any(
      former => former.person == mark.person
        and former.kind == mark.kind
        and if carved(stone.inscription, words_of(stone.inscription), former.passage)
            == carved(inscription, words_of(inscription), mark.passage) {
              mark.read_as == former.read_as and mark.is_set_aside == former.is_set_aside
            } else {
              mark.read_as == "" and not mark.is_set_aside
            }
    )
  }

  (before, after) = (words_of(stone.inscription), words_of(inscription))
  changes = changes_between(before, after)
  var marks = List<Mark>()
  for mark in stone.marks {
    passage = moved(mark.passage, changes) else continue
    is_same = carved(stone.inscription, before, mark.passage) == carved(inscription, after, passage)

    // What the volunteer made of the old words mustn't hide the new ones.
    marks.push(
      if is_same {
        Mark { ..mark, passage }
      } else {
        Mark { person: mark.person, kind: mark.kind, passage }
      }
    )
  }

  Stone { ..stone, inscription, marks }
}

fn moved(passage: Passage, changes: [Change]) -> Passage? {
  own = changes.filter(change => change.before.any(word => passage.covers(word)))
  if own.any(change => not change.before.all(word => passage.covers(word))) { return none }
  words = own.flat_map(change => change.after)
  Passage { start: (try words.first()).start, end: (try words.last()).end }
}

fn changes_between(before: [Word], after: [Word]) -> List<Change> {
  var changes = List<Change>(), open = Change {}
  for step in diff.items(before.map(word => word.text), after.map(word => word.text)) {
    match step {
      :removed(i) => open.before.push(before[i])
      :added(j) => open.after.push(after[j])
      :same(i, j) => {
        changes += replace(edit open, Change {}).word_by_word()
        changes.push(Change { before: [before[i]], after: [after[j]] })
      }
    }
  }

  changes + open.word_by_word()
}

// If as many words were typed as were removed, each is taken to be a correction of one.
fn Change.word_by_word(self) -> List<Change> {
  if @before.size != @after.size { return [self] }
  List.filled_by(@before.size, i => Change { before: [@before[i]], after: [@after[i]] })
}
