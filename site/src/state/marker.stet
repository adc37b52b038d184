// The words that are selected, and the person they'll be assigned to.
import ../reading/words { words_of }
import ../records/selection { Selection, after_arrow, after_click }
import ../records/stone { Kind, Passage, Target }
import ./desk

var chosen: Target = :person(0)
pub var selected: Selection? = none

// The word on which a mouse button went down, for as long as it's held.
var pressed: Size? = none

live all_words = words_of(desk.open_stone.inscription)
pub live passage: Passage? = @selected?.passage(@all_words)

pub live selected_text =
  @passage.map(it => Text(stone.carved(desk.open_stone.inscription, @all_words, it)))

// Undo, or another tab, may have removed the person who was chosen.
pub live target: Target = match @chosen {
  :person(number) => :person(min(number, desk.open_stone.person_count - 1))
  :everyone => if desk.open_stone.person_count > 1 { :everyone } else { :person(0) }
}

task drop_stale_selection {
  restart on desk.current?.id, desk.open_stone.inscription, desk.is_transcribing

  @selected = none
}

task begin_with_first_person {
  restart on desk.current?.id

  @chosen = :person(0)
}

// The button may be let go anywhere, even outside the window.
task end_drag {
  loop {
    await Window.wait_for(["pointerup", "pointercancel", "blur"])
    @pressed = none
  }
}

pub fn click(word: Size, extends: Bool) { @selected = after_click(@selected, word, extends) }

pub fn press(word: Size) { @pressed = word }

pub fn drag_to(word: Size) {
  if @pressed is some(anchor) { @selected = Selection { anchor, head: word } }
}

pub fn step(from: Size, by: Int, extends: Bool) {
  to = (from + by).clamp(0, @all_words.size - 1)
  @selected = after_arrow(@selected, from, to, extends)
  Window.focus("word-{to}")
}

pub fn clear() { @selected = none }

pub fn choose(whom: Target) { @chosen = whom }

// The words stay selected, so that they can be given to a second person too.
pub fn mark_as(kind: Kind) {
  marked = @passage else return
  desk.change(it => it.mark_for(@target, kind, marked))
  @selected = @selected.map(it => Selection { ..it, is_open: false })
}

pub fn add_person() {
  desk.change(it => it.add_person())
  @chosen = :person(desk.open_stone.person_count - 1)
}

pub fn remove_person(number: Size) {
  if @target is :person(later) and later > number { @chosen = :person(later - 1) }
  desk.change(it => it.remove_person(number))
}
