// Lines up the words of an inscription with those that it has after a correction.
import diff
import ../reading/words { Word }
import ./stone { Mark, Passage }

// Some words of the old text, and those that took their place. Either may be empty.
pub data Change { before: List<Word> = [], after: List<Word> = [] }

pub fn Change.is_same(self) -> Bool { texts_of(@before) == texts_of(@after) }
pub fn Change.is_even(self) -> Bool { @before.size == @after.size }

// If as many words were typed as were removed, each is taken to be a correction of one.
pub fn Change.word_by_word(self) -> List<Change> {
  if not @is_even() { return [self] }
  List.filled_by(@before.size, i => Change { before: [@before[i]], after: [@after[i]] })
}

pub fn together(changes: [Change]) -> Change {
  Change {
    before: changes.flat_map(change => change.before),
    after: changes.flat_map(change => change.after),
  }
}

// The changes that make up the `whole`, in order. A diff finds words that were typed in or deleted,
// but it may match a mark's new words with a neighbor's old ones, as when the marks "5" and "3"
// become "3" and "3". So a plain replacement within one mark is lined up by position.
pub fn changes_in(whole: Change, marks: [Mark]) -> List<Change> {
  if marks.any(mark => whole.only_replaces_within(mark.passage)) { return whole.word_by_word() }
  changes_between(whole.before, whole.after, intact_phrases(marks, whole.before, whole.after))
}

// Whether all that happened is that words of this passage were replaced by as many others.
fn Change.only_replaces_within(self, passage: Passage) -> Bool {
  if not @is_even() { return false }
  for at, word in @before {
    if word.text != @after[at].text and not passage.covers(word) { return false }
  }

  true
}

// Phrases are compared whole, or the "z" of "z Żaków" could be matched with that of a new line.
fn changes_between(before: [Word], after: [Word], phrases: [List<Text>]) -> List<Change> {
  (old_pieces, new_pieces) = (in_pieces(before, phrases), in_pieces(after, phrases))
  var changes = List<Change>(), open = Change {}
  for step in diff.items(old_pieces.map(it => texts_of(it)), new_pieces.map(it => texts_of(it))) {
    match step {
      :removed(i) => open.before += old_pieces[i]
      :added(j) => open.after += new_pieces[j]
      :same(i, j) => {
        changes += replace(edit open, Change {}).word_by_word()
        changes += Change { before: old_pieces[i], after: new_pieces[j] }.word_by_word()
      }
    }
  }

  changes + open.word_by_word()
}

// The marked phrases that the new text still has, from the longest to the shortest.
fn intact_phrases(marks: [Mark], before: [Word], after: [Word]) -> List<List<Text>> {
  typed = texts_of(after)
  marks
    .map(mark => texts_under(mark.passage, before))
    .filter(phrase => phrase.size > 1 and has_phrase(typed, phrase))
    .sorted_by(phrase => -phrase.size)
}

fn has_phrase(texts: [Text], phrase: [Text]) -> Bool {
  for at in 0..texts.size {
    if texts[at..].starts_with(phrase) { return true }
  }

  false
}

// The words one by one, except that each of these phrases stays in one piece.
fn in_pieces(words: [Word], phrases: [List<Text>]) -> List<List<Word>> {
  texts = texts_of(words)
  var pieces = List<List<Word>>(), at = 0
  while at < words.size {
    size = phrases.first_where(phrase => texts[at..].starts_with(phrase))?.size else 1
    pieces.push(words[at..at + size])
    at += size
  }

  pieces
}

pub fn texts_of(words: [Word]) -> List<Text> { words.map(word => word.text) }

pub fn texts_under(passage: Passage, words: [Word]) -> List<Text> {
  texts_of(words.filter(word => passage.covers(word)))
}
