// Finds where a mark is after a correction, by README.md's four rules under "Correcting the text".
import ../reading/words { Word }
import ./changes { Change, changes_in, texts_of, together }
import ./stone { Passage, Stone }

// An anchor is a change that changes nothing, and is in no mark that was touched. Within such a
// mark, a word may be the same only by chance, as the 3 is when "3 lata 5 mies." becomes
// "1 rok 3 mies.". `anchors` has their places among the `changes`.
pub type Comparison {
  old_text: Text,
  new_text: Text,
  whole: Change,
  changes: List<Change>,
  anchors: List<Int>,
}

pub fn Comparison.new(stone: Stone, inscription: Str, whole: Change) -> Comparison {
  changes = changes_in(whole, stone.marks)
  touched = stone.marks
    .filter_map(mark => run_under(mark.passage, changes))
    .filter(((first, last)) => not changes[first..last + 1].all(change => change.is_same()))
  anchors = List
    .filled_by(changes.size, at => Int(at))
    .filter(at => changes[at].is_same() and not touched.any(((first, last)) => first <= at <= last))
  Comparison { old_text: stone.inscription, new_text: inscription, whole, changes, anchors }
}

// This is none if none of the first three rules places the mark, and then rule 4 removes it.
pub fn Comparison.moved(self, passage: Passage) -> Passage? {
  (first, last) = try run_under(passage, @changes)
  own = @changes[first..last + 1]

  // Rule 1: an untouched mark stays on its words.
  if own.all(change => change.is_same()) { return new_place(passage, own) }

  mark = try @between_anchors(passage, first, last)
  @replaced_word_for_word(mark) else try @grown_or_shrunk(mark)
}

// A mark whose words were touched, with all that's between the anchors on either side of it.
data Touched {
  passage: Passage,
  own: [Change],
  // These lead away from the mark, each as far as its anchor.
  earlier: List<Change>,
  later: [Change],
  // All three as one change, and whether its old words are just the mark's.
  stretch: Change,
  is_alone: Bool,
}

// This is none if either anchor is in doubt.
fn Comparison.between_anchors(self, passage: Passage, first: Int, last: Int) -> Touched? {
  start = (@anchors.last_where(at => at < first) else -1) + 1
  end = @anchors.first_where(at => at > last) else @changes.size
  if is_typed_again(@changes[..start].reversed()) or is_typed_again(@changes[end..]) { return none }

  stretch = together(@changes[start..end])
  is_alone = stretch.before.all(word => passage.covers(word))
  Touched {
    passage,
    own: @changes[first..last + 1],
    earlier: @changes[start..first].reversed(),
    later: @changes[last + 1..end],
    stretch,
    is_alone,
  }
}

// Whether the anchors that these changes begin with were also typed just beyond themselves, so that
// there's no telling which are the old ones. The full stop of "1912." could be any in "3.5.1913.".
fn is_typed_again(beyond: [Change]) -> Bool {
  next = beyond.find_where(change => not change.is_same()) else return false
  typed = texts_of(beyond[next].after)
  together(beyond[..next]).after.all(word => typed.has(word.text))
}

// Rule 2: with as many words between its anchors as before, a mark keeps its place among them. If
// they aren't all its own, something at each of its ends has to bear that out.
fn Comparison.replaced_word_for_word(self, mark: Touched) -> Passage? {
  if not mark.stretch.is_even() { return none }
  place = try new_place(mark.passage, mark.stretch.word_by_word())
  if mark.is_alone { return place }
  (opening, closing) = @ends(mark.passage, place)
  if opening.is_as_before() and closing.is_as_before() { place } else { none }
}

// Rule 3: otherwise a mark follows its own changes, so long as it's clear where those end.
fn Comparison.grown_or_shrunk(self, mark: Touched) -> Passage? {
  place = try new_place(mark.passage, mark.own)
  if @may_have_taken_a_line(mark, place) { return none }
  (opening, closing) = @ends(mark.passage, place)
  is_clear = is_set_apart(mark.own, mark.earlier, opening)
    and is_set_apart(mark.own.reversed(), mark.later, closing)
  if is_clear { place } else { none }
}

// As when "Kowalsi" becomes "Kowalski" with "lekarz" below it. But a new line between a mark's old
// first and last words is its own.
fn Comparison.may_have_taken_a_line(self, mark: Touched, place: Passage) -> Bool {
  has_old_ends = mark.is_alone and mark.own[0].is_same() and mark.own[mark.own.size - 1].is_same()
  not has_old_ends and breaks_in(place, @new_text) > breaks_in(mark.passage, @old_text)
}

// Whether no word at one end of a touched mark could be its own. Both lists lead away from that
// end: `own` into the mark, and `beside` to its anchor. In the examples, [ ] is the mark.
fn is_set_apart(own: [Change], beside: [Change], end: End) -> Bool {
  // Nothing was typed beside it: "[3 V 1912] r" to "[3 1912]".
  if beside.all(change => change.after.is_empty()) { return true }

  // Words were added right beside it, and may be more of it: "[3 V 1912]" to "3 VI 1912 r".
  if beside[0].before.is_empty() { return false }

  // What stood beside it was changed too. A line break tells whose words are whose, if it's kept.
  if end == :same_break { return true }
  if end == :lost_break { return false }

  // On one line, its end word has to be there still, or be replaced by just one. Then the word
  // beside it may be as it was, or be corrected: "[3 1912] r" to "[3 V 1912] roku". But a word
  // that the mark lost may have moved there: "[3 V 1912] r" to "3 1912 roku".
  has_shrunk = own.sum(change => change.after.size - change.before.size) < 0
  own[0].is_even() and (beside[0].is_same() or (beside[0].is_even() and not has_shrunk))
}

// What's at one end of a mark in the new text, compared with the old.
type End =
  | same_break  // There was a line break, and there still is.
  | lost_break  // There was one, and it's gone.
  | same_word   // There was none, and the word on one side or the other is the same.
  | other_words

fn End.is_as_before(self) -> Bool { self is :same_break | :same_word }

// What's at the start of a mark that moves to `place`, and what's at its end.
fn Comparison.ends(self, passage: Passage, place: Passage) -> (End, End) {
  (@end_at(passage.start, place.start), @end_at(passage.end, place.end))
}

fn Comparison.end_at(self, old_at: Size, new_at: Size) -> End {
  was = seam_at(old_at, @old_text, @whole.before)
  now = seam_at(new_at, @new_text, @whole.after)
  if was.is_line_break {
    return if now.is_line_break { :same_break } else { :lost_break }
  }

  if was.left == now.left or was.right == now.right { :same_word } else { :other_words }
}

// The words on either side of a place in a text, which are empty at its ends.
data Seam { left: Text, right: Text, is_line_break: Bool }

fn seam_at(at: Size, text: Str, words: [Word]) -> Seam {
  left = words.last_where(word => word.end <= at) else Word { start: 0, end: 0, text: "" }
  right = words.first_where(word => word.start >= at)
    else Word { start: text.size, end: text.size, text: "" }
  Seam {
    left: left.text,
    right: right.text,
    is_line_break: text.bytes[left.end..right.start].has('\n'),
  }
}

fn breaks_in(passage: Passage, text: Str) -> Int {
  text.bytes[passage.start..min(passage.end, text.size)].count(byte => byte == '\n')
}

// The places of the first and the last change to a passage's words.
fn run_under(passage: Passage, changes: [Change]) -> (Int, Int)? {
  first = try changes.find_where(change => change.before.any(word => passage.covers(word)))
  last = try changes.find_last_where(change => change.before.any(word => passage.covers(word)))
  (first, last)
}

// This is none if the passage's words were all deleted, or were retyped as one with others.
fn new_place(passage: Passage, changes: [Change]) -> Passage? {
  own = changes.filter(change => change.before.any(word => passage.covers(word)))
  if own.any(change => not change.before.all(word => passage.covers(word))) { return none }
  words = own.flat_map(change => change.after)
  Passage { start: (try words.first()).start, end: (try words.last()).end }
}
