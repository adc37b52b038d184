import ../records/examples { examples }
import ../records/stone { Stone, marked_stone }
import ./entries { index_of }

fn exported(stones: [Stone]) -> List<List<Text>> { csv.rows(as_csv(index_of(stones)), ',') }

test "each cell is under its heading" {
  rows = exported(examples)
  expect List.filled_by(15, i => "{rows[0][i]}: {rows[5][i]}") == [
    "Family: Wróbel",
    "Filed by: maiden name",
    "Given name: ZOFIA",
    "Surname: ŁĘCCY",
    "Maiden name: z Wróblów",
    "Earliest birth: 1856-02-14",
    "Latest birth: 1856-02-14",
    "Earliest death: 1925-02-14",
    "Latest death: 1925-12-31",
    "Birth as carved: 14 II 18?6",
    "Death as carved: 1925",
    "Age as carved: w 70 roku życia",
    "Notes: Born “14 II 18?6” is worn.",
    "Search terms: zofia wrobel wroblowa wroblowna wroblowie",
    "Stone: Example: a shared stone",
  ]
}

test "an end with no limit is left blank, and so are dates that contradict" {
  expect exported([marked_stone("1912", [(0, :death, "1912")])])[1][5..9]
    == ["", "1912-12-31", "1912-01-01", "1912-12-31"]
  expect exported(examples)[4][5..9] == ["", "", "", ""]
}

test "any inscription reads back exactly" (start: Text, end: Text) {
  inscription = "{start}Żółć, \"gęślą\"\n+ Wis\u{301}{end}"
  expect exported([Stone { inscription }])[1].last() == inscription
}
