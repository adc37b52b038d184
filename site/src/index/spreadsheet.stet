// Writes the index as CSV.
import csv
import ../dates/day_set { DaySet }
import ../records/wording { iso_text, limits_of }
import ./entries { Entry }

const headings: List<Text> = [
  "Family", "Filed by", "Given name", "Surname", "Maiden name",
  "Earliest birth", "Latest birth", "Earliest death", "Latest death",
  "Birth as carved", "Death as carved", "Age as carved", "Notes", "Search terms", "Stone",
  "Inscription",
]

// Without this, Excel garbles the Polish letters.
const byte_order_mark = "\u{feff}"

spec fn line_of(row: [Text]) -> [u8] { csv.format_row(row, row.size, ',') + "\r\n" }

pub fn as_csv(entries: [Entry]) -> Text {
  // The file has the headings and then a row for each entry, with no cell altered.
  claim result
    == byte_order_mark + line_of(headings) + entries.flat_map(entry => line_of(cells(entry)))

  var text: Text = byte_order_mark

  // The usual guard against formulas would put a ' into any inscription that has "+" for a cross.
  csv.add_exact_row(edit text, headings, ',')
  for at, entry in entries {
    invariant text
      == byte_order_mark + line_of(headings) + entries[..at].flat_map(done => line_of(cells(done)))

    csv.add_exact_row(edit text, cells(entry), ',')
  }

  text
}

// Whether a spreadsheet that simply opened the file would take some cell for a formula.
pub fn has_formula_lookalike(entries: [Entry]) -> Bool {
  entries.flat_map(cells).any(cell => cell.trim_start().get(0) is some('=' | '+' | '-' | '@'))
}

fn cells(entry: Entry) -> List<Text> {
  claim result.size == headings.size and result.last() == entry.inscription

  [
    entry.filing.family,
    if entry.filing.is_by_maiden_name { "maiden name" } else { "surname" },
    entry.carved(:given_name),
    entry.carved(:surname),
    entry.carved(:maiden_name),
    earliest(entry.person.lifespan.births),
    latest(entry.person.lifespan.births),
    earliest(entry.person.lifespan.deaths),
    latest(entry.person.lifespan.deaths),
    entry.carved(:birth),
    entry.carved(:death),
    entry.carved(:age),
    entry.notes().join(" "),
    entry.search_terms(),
    entry.place,
    entry.inscription,
  ]
}

fn earliest(days: DaySet) -> Text { limits_of(days).earliest.map(iso_text) else "" }
fn latest(days: DaySet) -> Text { limits_of(days).latest.map(iso_text) else "" }
