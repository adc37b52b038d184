// The index: everyone in the cemetery, filed under each family that they belong to.
import text_search
import unicode
import ../dates/calendar { day_of }
import ../dates/day_set { DaySet, Span }
import ../reading/surnames { Families, surnames_in }
import ../records/people { Finding, Person, people_on }
import ../records/stone { Kind, Listed }

pub data Filing { family: Text, is_by_maiden_name: Bool = false, search_forms: List<Text> = [] }
pub data Entry { filing: Filing, person: Person, stone_id: Text, place: Text, inscription: Text }

const no_family = "(No surname)"

pub fn entries_of(stones: [Listed]) -> List<Entry> {
  families =
    Families(stones.flat_map(listed => people.marked_words(listed.stone).flat_map(surnames_of)))
  stones
    .flat_map(listed => entries_on(listed, families))
    .sorted_by(
      entry => (polish_order(entry.filing.family), polish_order(entry.person.name(:given_name)))
    )
}

fn surnames_of(finding: Finding) -> List<Text> {
  if finding.mark.kind is :surname | :maiden_name { surnames_in(finding.text()) } else { [] }
}

// A stone with no marks still gets an entry, so that no inscription is left out of an export.
fn entries_on(listed: Listed, families: Families) -> List<Entry> {
  claim every entry in result { entry.inscription == listed.stone.inscription }

  if listed.stone.inscription.is_blank() { return [] }
  people_on(listed.stone)
    .filter(
      person => not person.findings.is_empty()
        or (listed.stone.marks.is_empty() and person.number == 0)
    )
    .flat_map(person => filings(person, families).map(filing => Entry {
      filing,
      person,
      stone_id: listed.id,
      place: listed.stone.title(),
      inscription: listed.stone.inscription,
    }))
}

fn filings(person: Person, families: Families) -> List<Filing> {
  var found = List<Filing>()
  for finding in person.findings {
    for name in surnames_of(finding) {
      family = families.heading(name)
      if found.any(filing => filing.family == family) { continue }
      found.push(Filing {
        family,
        is_by_maiden_name: finding.mark.kind == :maiden_name,
        search_forms: families.search_forms(name),
      })
    }
  }

  if found.is_empty() { [Filing { family: no_family }] } else { found }
}

const alphabet = " aąbcćdeęfghijklłmnńoópqrsśtuvwxyzźż".char_list()

fn polish_order(name: Str) -> List<Int> {
  unicode.lower(name)
    .char_list()
    .map(letter => alphabet.find(letter) else (alphabet.size + Int(letter)))
}

// The words of one kind exactly as they're carved, however they're read.
pub fn Entry.carved(self, kind: Kind) -> Text {
  @person.marked(kind).map(finding => finding.carved).join(if kind.is_clue { "; " } else { " " })
}

pub fn Entry.carved_name(self) -> Text {
  names = [Kind.given_name, :surname, :maiden_name]
    .map(kind => @carved(kind))
    .filter(name => not name.is_empty())
  if names.is_empty() { "(No name marked)" } else { names.join(" ") }
}

// The names without Polish letters, for someone who searches from a foreign keyboard.
pub fn Entry.search_terms(self) -> Text {
  text_search.fold("{@person.name(:given_name)} {@filing.search_forms.join(" ")}".trim())
}

// What a reader should know before relying on this entry.
pub fn Entry.notes(self) -> List<Text> {
  @person.contradictions.map(side_by_side) + @person.findings.filter_map(note_on)
}

fn side_by_side(contradiction: people.Contradiction) -> Text {
  clues = contradiction.parties.map(party => quoted(party.finding))
  "{contradiction.title()}: {clues.join(", ")}."
}

fn note_on(finding: Finding) -> Text? {
  if finding.mark.is_set_aside { return "{quoted(finding)} is set aside." }
  if finding.is_unreadable() { return "{quoted(finding)} can't be read." }
  if not finding.mark.read_as.is_empty() {
    return "{quoted(finding)} is read as “{finding.mark.read_as}”."
  }

  if finding.carved.has('?') { "{quoted(finding)} is worn." } else { none }
}

fn quoted(finding: Finding) -> Text { "{finding.mark.kind.label} “{finding.carved}”" }

// Someone whose clues contradict each other can't be ruled out of any year.
pub fn Entry.could_have_died_in(self, year: u16) -> Bool {
  whole_year = DaySet.of([Span { first: day_of(year, 1, 1), last: day_of(year, 12, 31) }])
  deaths = @person.lifespan.deaths
  deaths.is_empty() or not deaths.intersection(whole_year).is_empty()
}
