// Keeps the marks on their words when an inscription is corrected.
import diff
import ../reading/words { Word, words_of }
import ./stone { Mark, Passage, Stone }

// Some words of the old text, and those that took their place. Either may be empty.
data Change { before: List<Word> = [], after: List<Word> = [] }

// The words that a mark covers, without the spaces and line breaks between them.
spec fn wording_of(mark: Mark, inscription: Str) -> [Text] {
  words_of(inscription).filter(word => mark.passage.covers(word)).map(word => word.text)
}

// A mark is dropped if there's no telling which of the new words are its own.
pub fn retyped(stone: Stone, inscription: Str) -> Stone {
  claim result == Stone { ..stone, inscription, marks: result.marks }

  // A mark never passes to another person or kind, and keeps its reading only with its words.
  claim every mark in result.marks {
    stone.marks.any(
      former => former.person == mark.person
        and former.kind == mark.kind
        and if wording_of(former, stone.inscription) == wording_of(mark, inscription) {
          mark.read_as == former.read_as and mark.is_set_aside == former.is_set_aside
        } else {
          mark.read_as == "" and not mark.is_set_aside
        }
    )
  }

  (before, after) = (words_of(stone.inscription), words_of(inscription))
  changes = changes_between(before, after, intact_phrases(stone.marks, before, after))
  var marks = List<Mark>()
  for mark in stone.marks {
    passage = moved(mark.passage, changes) else continue
    is_same = texts_under(mark.passage, before) == texts_under(passage, after)

    // What the volunteer made of the old words mustn't hide the new ones.
    marks.push(
      if is_same {
        Mark { ..mark, passage }
      } else {
        Mark { person: mark.person, kind: mark.kind, passage }
      }
    )
  }

  Stone { ..stone, inscription, marks }
}

fn moved(passage: Passage, changes: [Change]) -> Passage? {
  own = changes.filter(change => change.before.any(word => passage.covers(word)))
  if own.any(change => not change.before.all(word => passage.covers(word))) { return none }
  words = own.flat_map(change => change.after)
  Passage { start: (try words.first()).start, end: (try words.last()).end }
}

fn texts_of(words: [Word]) -> List<Text> { words.map(word => word.text) }

fn texts_under(passage: Passage, words: [Word]) -> List<Text> {
  texts_of(words.filter(word => passage.covers(word)))
}

// The marked phrases that the new text still has, from the longest to the shortest.
fn intact_phrases(marks: [Mark], before: [Word], after: [Word]) -> List<List<Text>> {
  typed = texts_of(after)
  marks
    .map(mark => texts_under(mark.passage, before))
    .filter(phrase => phrase.size > 1 and has_phrase(typed, phrase))
    .sorted_by(phrase => -phrase.size)
}

fn has_phrase(texts: [Text], phrase: [Text]) -> Bool {
  for at in 0..texts.size {
    if texts[at..].starts_with(phrase) { return true }
  }

  false
}

// The words one by one, except that each of these phrases stays in one piece.
fn in_pieces(words: [Word], phrases: [List<Text>]) -> List<List<Word>> {
  texts = texts_of(words)
  var pieces = List<List<Word>>(), at = 0
  while at < words.size {
    size = phrases.first_where(phrase => texts[at..].starts_with(phrase))?.size else 1
    pieces.push(words[at..at + size])
    at += size
  }

  pieces
}

// Phrases are compared whole, or the "z" of "z Żaków" could be matched with that of a new line.
fn changes_between(before: [Word], after: [Word], phrases: [List<Text>]) -> List<Change> {
  (old_pieces, new_pieces) = (in_pieces(before, phrases), in_pieces(after, phrases))
  var changes = List<Change>(), open = Change {}
  for step in diff.items(old_pieces.map(it => texts_of(it)), new_pieces.map(it => texts_of(it))) {
    match step {
      :removed(i) => open.before += old_pieces[i]
      :added(j) => open.after += new_pieces[j]
      :same(i, j) => {
        changes += replace(edit open, Change {}).word_by_word()
        changes += Change { before: old_pieces[i], after: new_pieces[j] }.word_by_word()
      }
    }
  }

  changes + open.word_by_word()
}

// If as many words were typed as were removed, each is taken to be a correction of one.
fn Change.word_by_word(self) -> List<Change> {
  if @before.size != @after.size { return [self] }
  List.filled_by(@before.size, i => Change { before: [@before[i]], after: [@after[i]] })
}
