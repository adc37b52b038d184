// Files that leave the page, or are brought into it.
import browser
import widgets/toasts
import ../index/booklet
import ../index/entries { entries_of }
import ../index/spreadsheet
import ../records/backup { Backup, read_backup, write_backup }
import ./cemetery

pub fn download_csv() {
  index = entries_of(cemetery.stones)
  Files.download(File([spreadsheet.as_csv(index)], "cemetery-index.csv"))
  if spreadsheet.has_formula_lookalike(index) {
    toasts.show(
      "Some text begins with +, -, = or @, and is exported as typed. Import the columns as text, "
        + "or a spreadsheet will run it as a formula.",
      kind: :warning,
      duration: 0s,
    )
  }
}

pub fn download_booklet() {
  Files.download(File([booklet.as_html(entries_of(cemetery.stones))], "cemetery-index.html"))
}

pub fn download_backup() {
  text = write_backup(Backup { stones: cemetery.stones.map(listed => listed.stone) })
  Files.download(File([text], "cemetery-stones.json"))
}

pub action import_backup(file: File) {
  queue if running

  text = await Files.read_text(file)
  found = read_backup(text else "") else {
    toasts.show(
      "{Files.name(file)} couldn't be read as a backup. Nothing was changed.",
      kind: :error,
    )
    return
  }

  added = found.new_stones(cemetery.stones.map(listed => listed.stone))
  skipped = found.stones.size - added.size
  for stone in added { _ = cemetery.add(stone) }
  toasts.show(
    "Added {added.size.with_noun("stone", "stones")}, and skipped {skipped} already here."
  )
}
