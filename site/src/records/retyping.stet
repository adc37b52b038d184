// Keeps the marks on their words when an inscription is corrected.
import diff
import ../reading/words { Word, words_of }
import ./stone { Mark, Passage, Stone }

// Some words of the old text, and those that took their place. Either may be empty.
data Change { before: List<Word> = [], after: List<Word> = [] }

// The words that a mark covers, without the spaces and line breaks between them.
spec fn wording_of(mark: Mark, inscription: Str) -> [Text] {
  words_of(inscription).filter(word => mark.passage.covers(word)).map(word => word.text)
}

spec fn readings_in(marks: [Mark]) -> Int { marks.count(mark => mark.read_as != "") }
spec fn set_aside_in(marks: [Mark]) -> Int { marks.count(mark => mark.is_set_aside) }

// How many marks a correction dropped, and how many of the rest lost their reading, or are no
// longer set aside.
pub data Losses { marks: Int = 0, readings: Int = 0, set_aside: Int = 0 }
pub data Correction { stone: Stone, losses: Losses }

// A mark is dropped if there's no telling which of the new words are its own.
pub fn retyped(stone: Stone, inscription: Str) -> Correction {
  spec kept = result.stone.marks
  claim result.stone == Stone { ..stone, inscription, marks: result.stone.marks }

  // A mark never passes to another person or kind, and keeps its reading only with its words.
  claim every mark in kept {
    stone.marks.any(
      former => former.person == mark.person
        and former.kind == mark.kind
        and if wording_of(former, stone.inscription) == wording_of(mark, inscription) {
          mark.read_as == former.read_as and mark.is_set_aside == former.is_set_aside
        } else {
          mark.read_as == "" and not mark.is_set_aside
        }
    )
  }

  // Whatever has gone is counted, either by itself or as a mark that was dropped.
  claim result.losses.marks == stone.marks.size - kept.size
  claim 0
    <= readings_in(stone.marks) - readings_in(kept) - result.losses.readings
    <= result.losses.marks
  claim 0
    <= set_aside_in(stone.marks) - set_aside_in(kept) - result.losses.set_aside
    <= result.losses.marks

  (before, after) = (words_of(stone.inscription), words_of(inscription))
  retyping = Retyping(stone, inscription, Change { before, after })
  var marks = List<Mark>(), losses = Losses {}
  for at, mark in stone.marks {
    invariant 0
      <= readings_in(stone.marks[..at]) - readings_in(marks) - losses.readings
      <= losses.marks
    invariant 0
      <= set_aside_in(stone.marks[..at]) - set_aside_in(marks) - losses.set_aside
      <= losses.marks

    passage = retyping.moved(mark.passage) else {
      losses.marks += 1
      continue
    }

    prove texts_under(mark.passage, before) == wording_of(mark, stone.inscription)
    prove texts_under(passage, after) == wording_of(Mark { ..mark, passage }, inscription)
    if texts_under(mark.passage, before) == texts_under(passage, after) {
      marks.push(Mark { ..mark, passage })
    } else {
      // What the volunteer made of the old words mustn't hide the new ones.
      marks.push(Mark { person: mark.person, kind: mark.kind, passage })
      if not mark.read_as.is_empty() { losses.readings += 1 }
      if mark.is_set_aside { losses.set_aside += 1 }
    }
  }

  Correction { stone: Stone { ..stone, inscription, marks }, losses }
}

// `changes` make up the `whole`, in order. `anchors` has the places of those that change nothing
// and are in no mark that was touched. Within such a mark, a word may be the same only by chance,
// as the 3 is when "3 lata 5 mies." becomes "1 rok 3 mies.".
type Retyping {
  old_text: Text,
  new_text: Text,
  whole: Change,
  changes: List<Change>,
  anchors: List<Int>,
}

fn Retyping.new(stone: Stone, inscription: Str, whole: Change) -> Retyping {
  changes = if stone.marks.any(mark => whole.only_replaces_within(mark.passage)) {
    whole.word_by_word()
  } else {
    changes_between(
      whole.before,
      whole.after,
      intact_phrases(stone.marks, whole.before, whole.after),
    )
  }

  touched = stone.marks
    .filter_map(mark => run_under(mark.passage, changes))
    .filter(((first, last)) => not changes[first..last + 1].all(change => change.is_same()))
  anchors = List
    .filled_by(changes.size, at => Int(at))
    .filter(at => changes[at].is_same() and not touched.any(((first, last)) => first <= at <= last))
  Retyping { old_text: stone.inscription, new_text: inscription, whole, changes, anchors }
}

fn Retyping.moved(self, passage: Passage) -> Passage? {
  (first, last) = try run_under(passage, @changes)
  own = @changes[first..last + 1]
  if own.all(change => change.is_same()) { return new_place(passage, own) }

  start = (@anchors.last_where(at => at < first) else -1) + 1
  end = @anchors.first_where(at => at > last) else @changes.size
  if is_typed_again(@changes[..start].reversed()) or is_typed_again(@changes[end..]) { return none }

  // With as many words between two anchors as before, the mark stays in its place among them. If
  // they aren't all its own, something at each of its ends has to bear that out.
  stretch = together(@changes[start..end])
  is_alone = stretch.before.all(word => passage.covers(word))
  if stretch.is_even() and new_place(passage, stretch.word_by_word()) is some(place) {
    if is_alone or @ends(passage, place).all(it => it is :same_break | :same_word) { return place }
  }

  // Otherwise it follows its own changes, unless they may have taken in another line, or left some
  // of its words outside.
  place = try new_place(passage, own)
  has_old_ends = is_alone and own[0].is_same() and own[own.size - 1].is_same()
  if not has_old_ends and breaks_in(place, @new_text) > breaks_in(passage, @old_text) {
    return none
  }

  ends = @ends(passage, place)
  is_sure = is_set_apart(own, @changes[start..first].reversed(), ends[0])
    and is_set_apart(own.reversed(), @changes[last + 1..end], ends[1])
  if is_sure { place } else { none }
}

// Whether the anchors that these changes begin with were also typed just beyond themselves, so that
// there's no telling which are the old ones. The full stop of "1912." could be any in "3.5.1913.".
fn is_typed_again(beyond: [Change]) -> Bool {
  next = beyond.find_where(change => not change.is_same()) else return false
  typed = texts_of(beyond[next].after)
  together(beyond[..next]).after.all(word => typed.has(word.text))
}

// What's at one end of a mark in the new text, compared with the old.
type End = same_break | lost_break | same_word | other_words

fn Retyping.ends(self, passage: Passage, place: Passage) -> List<End> {
  [(passage.start, place.start), (passage.end, place.end)].map(((old_at, new_at)) => {
    was = seam_at(old_at, @old_text, @whole.before)
    now = seam_at(new_at, @new_text, @whole.after)
    match (was.is_line_break, now.is_line_break) {
      (true, true) => End.same_break
      (true, false) => End.lost_break
      else => if was.left == now.left or was.right == now.right {
        End.same_word
      } else {
        End.other_words
      }
    }
  })
}

// The words on either side of a place in a text, which are empty at its ends.
data Seam { left: Text, right: Text, is_line_break: Bool }

fn seam_at(at: Size, text: Str, words: [Word]) -> Seam {
  left = words.last_where(word => word.end <= at) else Word { start: 0, end: 0, text: "" }
  right = words.first_where(word => word.start >= at)
    else Word { start: text.size, end: text.size, text: "" }
  Seam {
    left: left.text,
    right: right.text,
    is_line_break: text.bytes[left.end..right.start].has('\n'),
  }
}

// Whether no word on one side of a touched mark could be its own. Both lists of changes lead away
// from that end of the mark: `own` into it, and `beside` to the next anchor.
fn is_set_apart(own: [Change], beside: [Change], end: End) -> Bool {
  if beside.all(change => change.after.is_empty()) { return true }
  if beside[0].before.is_empty() or end == :lost_break { return false }
  if end == :same_break { return true }
  has_shrunk = own.sum(change => change.after.size - change.before.size) < 0
  own[0].is_even() and (beside[0].is_same() or (beside[0].is_even() and not has_shrunk))
}

fn breaks_in(passage: Passage, text: Str) -> Int {
  text.bytes[passage.start..min(passage.end, text.size)].count(byte => byte == '\n')
}

// The places of the first and the last change to a passage's words.
fn run_under(passage: Passage, changes: [Change]) -> (Int, Int)? {
  first = try changes.find_where(change => change.before.any(word => passage.covers(word)))
  last = try changes.find_last_where(change => change.before.any(word => passage.covers(word)))
  (first, last)
}

fn new_place(passage: Passage, changes: [Change]) -> Passage? {
  own = changes.filter(change => change.before.any(word => passage.covers(word)))
  if own.any(change => not change.before.all(word => passage.covers(word))) { return none }
  words = own.flat_map(change => change.after)
  Passage { start: (try words.first()).start, end: (try words.last()).end }
}

fn texts_of(words: [Word]) -> List<Text> { words.map(word => word.text) }

fn texts_under(passage: Passage, words: [Word]) -> List<Text> {
  texts_of(words.filter(word => passage.covers(word)))
}

// The marked phrases that the new text still has, from the longest to the shortest.
fn intact_phrases(marks: [Mark], before: [Word], after: [Word]) -> List<List<Text>> {
  typed = texts_of(after)
  marks
    .map(mark => texts_under(mark.passage, before))
    .filter(phrase => phrase.size > 1 and has_phrase(typed, phrase))
    .sorted_by(phrase => -phrase.size)
}

fn has_phrase(texts: [Text], phrase: [Text]) -> Bool {
  for at in 0..texts.size {
    if texts[at..].starts_with(phrase) { return true }
  }

  false
}

// The words one by one, except that each of these phrases stays in one piece.
fn in_pieces(words: [Word], phrases: [List<Text>]) -> List<List<Word>> {
  texts = texts_of(words)
  var pieces = List<List<Word>>(), at = 0
  while at < words.size {
    size = phrases.first_where(phrase => texts[at..].starts_with(phrase))?.size else 1
    pieces.push(words[at..at + size])
    at += size
  }

  pieces
}

// Phrases are compared whole, or the "z" of "z Żaków" could be matched with that of a new line.
fn changes_between(before: [Word], after: [Word], phrases: [List<Text>]) -> List<Change> {
  (old_pieces, new_pieces) = (in_pieces(before, phrases), in_pieces(after, phrases))
  var changes = List<Change>(), open = Change {}
  for step in diff.items(old_pieces.map(it => texts_of(it)), new_pieces.map(it => texts_of(it))) {
    match step {
      :removed(i) => open.before += old_pieces[i]
      :added(j) => open.after += new_pieces[j]
      :same(i, j) => {
        changes += replace(edit open, Change {}).word_by_word()
        changes += Change { before: old_pieces[i], after: new_pieces[j] }.word_by_word()
      }
    }
  }

  changes + open.word_by_word()
}

fn together(changes: [Change]) -> Change {
  Change {
    before: changes.flat_map(change => change.before),
    after: changes.flat_map(change => change.after),
  }
}

fn Change.is_same(self) -> Bool { texts_of(@before) == texts_of(@after) }
fn Change.is_even(self) -> Bool { @before.size == @after.size }

// Whether all that happened is that words of this passage were replaced by as many others.
fn Change.only_replaces_within(self, passage: Passage) -> Bool {
  if not @is_even() { return false }
  for at, word in @before {
    if word.text != @after[at].text and not passage.covers(word) { return false }
  }

  true
}

// If as many words were typed as were removed, each is taken to be a correction of one.
fn Change.word_by_word(self) -> List<Change> {
  if not @is_even() { return [self] }
  List.filled_by(@before.size, i => Change { before: [@before[i]], after: [@after[i]] })
}
