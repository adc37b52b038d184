// The stone that's being worked on.
import storage
import ../records/people { people_on }
import ../records/stone { Listed, Stone }
import ./cemetery

live last_opened = storage.slot("open-stone", "", area: :tab)

pub live current: Listed? =
  cemetery.stones.first_where(it => it.id == @last_opened.value) else cemetery.stones.first()

pub live open_stone = @current?.stone else Stone {}
pub live persons = people_on(@open_stone)

pub fn open(id: Str) { @last_opened.set(id) }

pub fn change(make_change: fn(edit Stone)) {
  listed = @current else return
  var changed = copy listed.stone
  make_change(edit changed)
  if changed != listed.stone { cemetery.save(listed.id, changed) }
}
