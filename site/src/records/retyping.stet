// Keeps the marks on their words when an inscription is corrected.
import diff
import ../reading/words { Word, words_of }
import ./stone { Mark, Passage, Stone }

// Some words of the old text, and those that took their place. Either may be empty.
data Change { before: List<Word> = [], after: List<Word> = [] }

// The words that a mark covers, without the spaces and line breaks between them.
spec fn wording_of(mark: Mark, inscription: Str) -> [Text] {
  words_of(inscription).filter(word => mark.passage.covers(word)).map(word => word.text)
}

spec fn readings_in(marks: [Mark]) -> Int { marks.count(mark => mark.read_as != "") }
spec fn set_aside_in(marks: [Mark]) -> Int { marks.count(mark => mark.is_set_aside) }

// How many marks a correction dropped, and how many of the rest lost their reading, or are no
// longer set aside.
pub data Losses { marks: Int = 0, readings: Int = 0, set_aside: Int = 0 }
pub data Correction { stone: Stone, losses: Losses }

// A mark is dropped if there's no telling which of the new words are its own.
pub fn retyped(stone: Stone, inscription: Str) -> Correction {
  spec kept = result.stone.marks
  claim result.stone == Stone { ..stone, inscription, marks: result.stone.marks }

  // A mark never passes to another person or kind, and keeps its reading only with its words.
  claim every mark in kept {
    stone.marks.any(
      former => former.person == mark.person
        and former.kind == mark.kind
        and if wording_of(former, stone.inscription) == wording_of(mark, inscription) {
          mark.read_as == former.read_as and mark.is_set_aside == former.is_set_aside
        } else {
          mark.read_as == "" and not mark.is_set_aside
        }
    )
  }

  // Whatever has gone is counted, either by itself or as a mark that was dropped.
  claim result.losses.marks == stone.marks.size - kept.size
  claim 0
    <= readings_in(stone.marks) - readings_in(kept) - result.losses.readings
    <= result.losses.marks
  claim 0
    <= set_aside_in(stone.marks) - set_aside_in(kept) - result.losses.set_aside
    <= result.losses.marks

  (before, after) = (words_of(stone.inscription), words_of(inscription))
  changes = changes_between(before, after, intact_phrases(stone.marks, before, after))
  var marks = List<Mark>(), losses = Losses {}
  for at, mark in stone.marks {
    invariant 0
      <= readings_in(stone.marks[..at]) - readings_in(marks) - losses.readings
      <= losses.marks
    invariant 0
      <= set_aside_in(stone.marks[..at]) - set_aside_in(marks) - losses.set_aside
      <= losses.marks

    passage = moved(mark.passage, changes) else {
      losses.marks += 1
      continue
    }

    if texts_under(mark.passage, before) == texts_under(passage, after) {
      marks.push(Mark { ..mark, passage })
    } else {
      // What the volunteer made of the old words mustn't hide the new ones.
      marks.push(Mark { person: mark.person, kind: mark.kind, passage })
      if not mark.read_as.is_empty() { losses.readings += 1 }
      if mark.is_set_aside { losses.set_aside += 1 }
    }
  }

  Correction { stone: Stone { ..stone, inscription, marks }, losses }
}

fn moved(passage: Passage, changes: [Change]) -> Passage? {
  own = changes.filter(change => change.before.any(word => passage.covers(word)))
  if own.any(change => not change.before.all(word => passage.covers(word))) { return none }
  words = own.flat_map(change => change.after)
  Passage { start: (try words.first()).start, end: (try words.last()).end }
}

fn texts_of(words: [Word]) -> List<Text> { words.map(word => word.text) }

fn texts_under(passage: Passage, words: [Word]) -> List<Text> {
  texts_of(words.filter(word => passage.covers(word)))
}

// The marked phrases that the new text still has, from the longest to the shortest.
fn intact_phrases(marks: [Mark], before: [Word], after: [Word]) -> List<List<Text>> {
  typed = texts_of(after)
  marks
    .map(mark => texts_under(mark.passage, before))
    .filter(phrase => phrase.size > 1 and has_phrase(typed, phrase))
    .sorted_by(phrase => -phrase.size)
}

fn has_phrase(texts: [Text], phrase: [Text]) -> Bool {
  for at in 0..texts.size {
    if texts[at..].starts_with(phrase) { return true }
  }

  false
}

// The words one by one, except that each of these phrases stays in one piece.
fn in_pieces(words: [Word], phrases: [List<Text>]) -> List<List<Word>> {
  texts = texts_of(words)
  var pieces = List<List<Word>>(), at = 0
  while at < words.size {
    size = phrases.first_where(phrase => texts[at..].starts_with(phrase))?.size else 1
    pieces.push(words[at..at + size])
    at += size
  }

  pieces
}

// Phrases are compared whole, or the "z" of "z Żaków" could be matched with that of a new line.
fn changes_between(before: [Word], after: [Word], phrases: [List<Text>]) -> List<Change> {
  (old_pieces, new_pieces) = (in_pieces(before, phrases), in_pieces(after, phrases))
  var changes = List<Change>(), open = Change {}
  for step in diff.items(old_pieces.map(it => texts_of(it)), new_pieces.map(it => texts_of(it))) {
    match step {
      :removed(i) => open.before += old_pieces[i]
      :added(j) => open.after += new_pieces[j]
      :same(i, j) => {
        changes += replace(edit open, Change {}).word_by_word()
        changes += Change { before: old_pieces[i], after: new_pieces[j] }.word_by_word()
      }
    }
  }

  changes + open.word_by_word()
}

// If as many words were typed as were removed, each is taken to be a correction of one.
fn Change.word_by_word(self) -> List<Change> {
  if @before.size != @after.size { return [self] }
  List.filled_by(@before.size, i => Change { before: [@before[i]], after: [@after[i]] })
}
