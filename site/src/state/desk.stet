// The stone that's being worked on.
import storage
import extra/undo
import ../records/people { people_on }
import ../records/retyping { Losses, retyped }
import ../records/stone { Listed, Stone }
import ./cemetery

live last_opened = storage.slot("open-stone", "", area: :tab)

pub live current: Listed? =
  cemetery.stones.first_where(it => it.id == @last_opened.value) else cemetery.stones.first()

pub live open_stone = @current?.stone else Stone {}
pub live persons = people_on(@open_stone)

pub var is_transcribing = false

// What this tab last saved, by which a change from elsewhere is noticed.
var last_saved: Listed? = none

// A run of typing, with the stone as it was when that began. Marks are always moved from there, so
// whatever is lost comes back when its words are typed again.
data Typing { before: Stone, losses: Losses = Losses {} }

var typing: Typing? = none
pub live losses = @typing?.losses else Losses {}

var history = undo.History<Stone>.new()
pub live can_undo = @history.can_undo()
pub live can_redo = @history.can_redo()

// Otherwise Undo would put one stone's past on another, or erase what another tab has done.
task forget_the_past {
  restart on @current

  if @current == @last_saved { return }
  @last_saved = none
  @typing = none
  @history.clear()
}

task choose_mode {
  restart on @current?.id

  @is_transcribing = @open_stone.inscription.is_blank()
}

pub fn open(id: Str) { @last_opened.set(id) }

pub fn start_new_stone() {
  untouched: read Listed? =
    cemetery.stones.last_where(it => it.stone == Stone { number: it.stone.number })
  open(untouched?.id else cemetery.add(Stone { number: cemetery.next_number }))
  set_transcribing(true)
}

pub fn set_transcribing(is_on: Bool) {
  @is_transcribing = is_on
  @typing = none
  if is_on { Window.focus("inscription") }
}

pub fn change(make_change: fn(edit Stone)) {
  var changed = copy @open_stone
  make_change(edit changed)
  if changed == @open_stone { return }
  @typing = none
  @history.record(@open_stone)
  save(changed)
}

pub fn undo_step() {
  var restored = copy @open_stone
  @typing = none
  if @history.undo(edit restored) { save(restored) }
}

pub fn redo_step() {
  var restored = copy @open_stone
  @typing = none
  if @history.redo(edit restored) { save(restored) }
}

pub fn type_inscription(text: Str) {
  before = begin_typing()
  correction = retyped(before, text)
  @typing = Typing { before, losses: correction.losses }
  save(Stone { ..correction.stone, place: @open_stone.place })
}

pub fn type_place(place: Str) {
  _ = begin_typing()
  save(Stone { ..@open_stone, place })
}

// A whole run of typing is one step to undo.
fn begin_typing() -> Stone {
  if @typing is some(typing) { return typing.before }
  @history.record(@open_stone)
  @typing = Typing { before: @open_stone }
  @open_stone
}

fn save(changed: Stone) {
  id = @current?.id else return
  @last_saved = Listed { id, stone: changed }
  cemetery.save(id, changed)
}
