// Files that leave the page, or are brought into it.
import browser
import widgets/toasts
import ../index/booklet
import ../index/entries { entries_of }
import ../index/spreadsheet
import ./cemetery

pub fn download_csv() {
  index = entries_of(cemetery.stones)
  Files.download(File([spreadsheet.as_csv(index)], "cemetery-index.csv"))
  if spreadsheet.has_formula_lookalike(index) {
    toasts.show(
      "Some text begins with +, -, = or @, and is exported as typed. Import the columns as text, "
        + "or a spreadsheet will run it as a formula.",
      kind: :warning,
      duration: 0s,
    )
  }
}

pub fn download_booklet() {
  Files.download(File([booklet.as_html(entries_of(cemetery.stones))], "cemetery-index.html"))
}
