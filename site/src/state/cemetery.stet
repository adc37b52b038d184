// Every stone, as it's saved in this browser.
import page
import storage
import widgets/dialog
import ../records/examples { examples }
import ../records/stone { Listed, Stone }

live store = storage.records<Stone>("stones")

// Without this, the examples would come back whenever the last stone was deleted.
live has_visited = storage.slot("has-visited", false)

pub live is_loading = @store.is_loading
pub live is_incomplete = @store.is_unavailable or not @store.unreadable.is_empty()

pub live stones =
  @store.all.map((id, stone) => Listed { id, stone }).sorted_by(it => (it.stone.number, it.id[..]))

pub live next_number = (@stones.last()?.stone.number else 0).saturating_add(1)

task add_examples {
  await until not @store.is_loading
  if @has_visited.value or @store.is_unavailable { return }
  @has_visited.set(true)
  if not @store.all.is_empty() { return }
  for example in examples { @store.set("example-{example.number}", example) }
}

pub fn save(id: Str, stone: Stone) { @store.set(id, stone) }

// Returns the id that the stone is saved under.
pub fn add(stone: Stone) -> Text {
  id = page.uuid()
  save(id, stone)
  id
}

pub action delete(listed: Listed) {
  skip if running

  is_sure = await dialog.confirm(
    "Delete “{listed.stone.title()}”?",
    detail: "Its inscription and marks can't be brought back.",
    accept: "Delete",
    is_destructive: true,
  )
  if is_sure { @store.remove(listed.id) }
}
