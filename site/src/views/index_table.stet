// The searchable index, with a group for each family.
import fields
import extra/data_table { column }
import extra/data_table/showing
import ../index/entries { Entry, entries_of }
import ../records/wording
import ../state/cemetery

data Row {
  id: Text,
  stone_id: Text,
  family: Text,
  name: Text,
  // These are searched, but not shown.
  other_names: Text,
  is_by_maiden_name: Bool,
  born: Text,
  died: Text,
  notes: Text,
  has_contradiction: Bool,
  place: Text,
}

Row is fields.Fields

fn row_for(entry: Entry) -> Row {
  Row {
    id: "{entry.stone_id} {entry.person.number} {entry.filing.family}",
    stone_id: entry.stone_id,
    family: entry.filing.family,
    name: entry.carved_name(),
    other_names: entry.search_terms(),
    is_by_maiden_name: entry.filing.is_by_maiden_name,
    born: wording.summary(entry.person.lifespan.births),
    died: wording.summary(entry.person.lifespan.deaths),
    notes: entry.notes().join(" "),
    has_contradiction: not entry.person.contradictions.is_empty(),
    place: entry.place,
  }
}

// Nothing can be sorted, so the rows stay in the order of the exports.
const columns = [
  column("family", "Family", sortable: false, hidden: true),
  column("name", "Name as carved", sortable: false, cell_class: "wrap", also_shows: [
    "other_names",
  ]),
  column("born", "Born", sortable: false, cell_class: "wrap", searchable: false),
  column("died", "Died", sortable: false, cell_class: "wrap", searchable: false),
  column("notes", "Notes", sortable: false, cell_class: "wrap"),
  column("place", "Stone", sortable: false, cell_class: "wrap"),
]

pub view IndexTable(on.open: Text) {
  var year: u16? = none

  live all_entries = entries_of(cemetery.stones)
  live rows = @all_entries
    .filter(entry => @year.map(it => entry.could_have_died_in(it)) else true)
    .map(row_for)
  live table = data_table.table(@rows, row => row.id, columns, is_paged: false)
  live when_empty = if @all_entries.is_empty() {
    "Nobody is here yet. Add a stone first."
  } else {
    "Nobody could have died in that year."
  }

  <div class="index">
    <header>
      <hgroup>
        <h2>"Index of families"</h2>
        <p>"Search by a masculine or feminine form, with or without Polish letters."</p>
      </hgroup>
      <data_table.Search table={@table} label="Search names"/>
      <label>
        "Could have died in"<input inputmode="numeric" placeholder="Any year" value={edit @year}/>
      </label>
    </header>
    <data_table.Table class="families" table={@table} label="Index" empty={@when_empty}>
      view body() {
        <FamilyRows table={@table}>
          view cell(row, field) {
            match field {
              "name" => {
                <span class="carved" lang="pl">{row.name}</span>
                if row.is_by_maiden_name { " "<span class="badge">"by birth"</span> }
              }
              "notes" => <small class.danger={row.has_contradiction}>{row.notes}</small>
              "place" => <button class="link" on.click={on.open(row.stone_id)}>{row.place}</button>
              else => "{@table.cell_text(row, field)}"
            }
          }
        </FamilyRows>
      }
    </data_table.Table>
  </div>
}

// GroupedTable would sort the families again, in English. Here each is where its first row is.
view FamilyRows(table: data_table.table<Row>, cell: view(Row, Text)) {
  live grouping = data_table.grouping(table, "family")
  live families = @grouping.groups.sorted_by(family => family.positions[0])
  live lines = showing.lines_of(@families)

  fn key_of(line: showing.Line) -> Text {
    match line {
      :heading(at) => "family {@families[at].name}"
      :row(position) => "row {table.records[position].id}"
    }
  }

  for index, line in @lines key key_of(line) row_height 48 {
    match line {
      :heading(at) => <data_table.GroupRow
        table={table}
        index={index}
        group={@families[at]}
        on.fold={@grouping.set_folded(@families[at], value)}
      />
      :row(position) => if table.row_at(position) is some(row) {
        <data_table.TableRow table={table} index={index} row={row} cell={cell}/>
      }
    }
  }
}
