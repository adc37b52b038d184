// Every stone, as it's saved in this browser.
import storage
import ../records/examples { examples }
import ../records/stone { Listed, Stone }

live store = storage.records<Stone>("stones")

// Without this, the examples would come back whenever the last stone was deleted.
live has_visited = storage.slot("has-visited", false)

pub live is_loading = @store.is_loading

pub live stones =
  @store.all.map((id, stone) => Listed { id, stone }).sorted_by(it => (it.stone.number, it.id[..]))

task add_examples {
  await until not @store.is_loading
  if @has_visited.value or @store.is_unavailable { return }
  @has_visited.set(true)
  if not @store.all.is_empty() { return }
  for example in examples { @store.set("example-{example.number}", example) }
}

pub fn save(id: Str, stone: Stone) { @store.set(id, stone) }
