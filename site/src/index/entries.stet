// The index: everyone in the cemetery, filed under each family that they belong to.
import text_search
import unicode
import ../dates/calendar { Day, date_of, day_of }
import ../dates/day_set { DaySet, Span }
import ../reading/surnames { Families, surnames_in }
import ../records/people { Finding, Person, people_on }
import ../records/stone { Kind, Listed, Stone }

pub data Filing { family: Text, is_by_maiden_name: Bool = false, search_forms: List<Text> = [] }
pub data Entry { filing: Filing, person: Person, stone_id: Text, place: Text, inscription: Text }

const no_family = "(No surname)"

// Everyone who has a mark. A stone with no marks still gets an entry, for its first person, so that
// no inscription is left out of an export.
pub spec fn belongs_in_index(source: Stone, person: Size) -> Bool {
  opaque
  not source.inscription.is_blank()
    and if source.marks.is_empty() {
      person == 0
    } else {
      source.marks.any(mark => mark.person == person)
    }
}

// Whether an entry is for one of this stone's people, with their dates and the stone's own text.
pub spec fn is_from(entry: Entry, listed: Listed) -> Bool {
  opaque
  entry.stone_id == listed.id
    and entry.inscription == listed.stone.inscription
    and entry.place == listed.stone.title()
    and people_on(listed.stone).has(entry.person)
}

// Whether this entry's person has an entry for each of their surnames.
spec fn has_every_family(entries: [Entry], entry: Entry, families: Families) -> Bool {
  opaque
  every finding in entry.person.findings {
    every name in surnames_of(finding) {
      entries.any(
        other => other.filing.family == families.heading(name)
          and other.person == entry.person
          and other.stone_id == entry.stone_id
      )
    }
  }
}

proof fn more_entries_keep_families(few: [Entry], many: [Entry], families: Families) {
  require every entry in few { many.has(entry) and has_every_family(few, entry, families) }
  claim every entry in few { has_every_family(many, entry, families) }
}

pub fn entries_of(stones: [Listed]) -> List<Entry> {
  // Nobody is left out, and nor is any stone that has something typed on it.
  claim every listed in stones {
    every person in 0..listed.stone.person_count {
      if belongs_in_index(listed.stone, person) {
        result.any(entry => is_from(entry, listed) and entry.person.number == person)
      }
    }
  }

  claim every listed in stones {
    listed.stone.inscription.is_blank() or result.any(entry => is_from(entry, listed))
  }

  // Nobody is made up, or given another stone's inscription.
  claim every entry in result {
    stones.any(
      listed => is_from(entry, listed) and belongs_in_index(listed.stone, entry.person.number)
    )
  }

  // Everyone is under the heading of each surname and maiden name that's marked for them.
  claim every entry in result { has_every_family(result, entry, families_in(stones)) }

  families = families_in(stones)
  entries = stones.flat_map(listed => entries_on(listed, families))
  prove every listed in stones {
    every entry in entries_on(listed, families) { entries.has(entry) }
  }

  prove every entry in entries {
    stones.any(listed => entries_on(listed, families).has(entry))
  }

  prove every listed in stones {
    every entry in entries_on(listed, families) { has_every_family(entries, entry, families) }
  } by {
    more_entries_keep_families(entries_on(listed, families), entries, families)
  }

  spec unordered = entries
  ordered = in_order(entries)
  proof more_entries_keep_families(unordered, ordered, families)
  ordered
}

fn families_in(stones: [Listed]) -> Families {
  Families(stones.flat_map(listed => people.marked_words(listed.stone).flat_map(surnames_of)))
}

fn in_order(take entries: List<Entry>) -> List<Entry> {
  claim every entry in old entries { result.has(entry) }
  claim every entry in result { (old entries).has(entry) }

  // Those with no surname come last, even after a name that begins with a worn or a foreign letter.
  claim every at in 1..result.size {
    if result[at - 1].filing.family == no_family { result[at].filing.family == no_family }
  }

  entries.sort_by(
    entry => (polish_order(entry.filing.family), polish_order(entry.person.name(:given_name)))
  )
  entries.sort_by(entry => entry.filing.family == no_family)
  entries
}

fn surnames_of(finding: Finding) -> List<Text> {
  if finding.mark.kind is :surname | :maiden_name { surnames_in(finding.text()) } else { [] }
}

fn entries_on(listed: Listed, families: Families) -> List<Entry> {
  claim every entry in result {
    is_from(entry, listed) and belongs_in_index(listed.stone, entry.person.number)
  }

  claim every person in 0..listed.stone.person_count {
    if belongs_in_index(listed.stone, person) { result.any(entry => entry.person.number == person) }
  }

  claim result.is_empty() == listed.stone.inscription.is_blank()
  claim every entry in result { has_every_family(result, entry, families) }

  persons = indexed_people(listed.stone)
  entries = persons.flat_map(person => entries_for(person, listed, families))
  prove every person in persons { entries.any(entry => entry.person == person) } by {
    prove entries.has(entries_for(person, listed, families)[0])
  }

  prove every person in persons {
    every entry in entries_for(person, listed, families) {
      has_every_family(entries, entry, families)
    }
  } by {
    more_entries_keep_families(entries_for(person, listed, families), entries, families)
  }

  entries
}

fn indexed_people(source: Stone) -> List<Person> {
  claim every person in result {
    people_on(source).has(person) and belongs_in_index(source, person.number)
  }

  claim every number in 0..source.person_count {
    if belongs_in_index(source, number) { result.any(person => person.number == number) }
  }

  claim result.is_empty() == source.inscription.is_blank()

  if source.inscription.is_blank() { return [] }
  persons = people_on(source)
  prove every person in persons {
    person.findings.is_empty() == not source.marks.any(mark => mark.person == person.number)
  }

  prove belongs_in_index(source, if source.marks.is_empty() { 0 } else { source.marks[0].person })
  persons.filter(
    person => not person.findings.is_empty() or (source.marks.is_empty() and person.number == 0)
  )
}

fn entries_for(person: Person, listed: Listed, families: Families) -> List<Entry> {
  claim not result.is_empty()
  claim every entry in result { has_every_family(result, entry, families) }
  claim every entry in result {
    entry.person == person
      and entry.stone_id == listed.id
      and entry.place == listed.stone.title()
      and entry.inscription == listed.stone.inscription
  }

  filings(person, families).map(filing => Entry {
    filing,
    person,
    stone_id: listed.id,
    place: listed.stone.title(),
    inscription: listed.stone.inscription,
  })
}

fn filings(person: Person, families: Families) -> List<Filing> {
  claim not result.is_empty()

  // Someone is filed under each of their surnames and maiden names, and just once in a family.
  claim every finding in person.findings {
    every name in surnames_of(finding) {
      result.any(filing => filing.family == families.heading(name))
    }
  }

  claim every later in 0..result.size {
    every earlier in 0..later { result[earlier].family != result[later].family }
  }

  var found = List<Filing>()
  for finding in person.findings {
    for name in surnames_of(finding) {
      family = families.heading(name)
      if found.any(filing => filing.family == family) { continue }
      found.push(Filing {
        family,
        is_by_maiden_name: finding.mark.kind == :maiden_name,
        search_forms: families.search_forms(name),
      })
    }
  }

  if found.is_empty() { [Filing { family: no_family }] } else { found }
}

const alphabet = " aąbcćdeęfghijklłmnńoópqrsśtuvwxyzźż".char_list()

fn polish_order(name: Str) -> List<Int> {
  unicode.lower(name)
    .char_list()
    .map(letter => alphabet.find(letter) else (alphabet.size + Int(letter)))
}

// The words of one kind exactly as they're carved, however they're read.
pub fn Entry.carved(self, kind: Kind) -> Text {
  @person.marked(kind).map(finding => finding.carved).join(if kind.is_clue { "; " } else { " " })
}

pub fn Entry.carved_name(self) -> Text {
  names = [Kind.given_name, :surname, :maiden_name]
    .map(kind => @carved(kind))
    .filter(name => not name.is_empty())
  if names.is_empty() { "(No name marked)" } else { names.join(" ") }
}

// The names without Polish letters, for someone who searches from a foreign keyboard.
pub fn Entry.search_terms(self) -> Text {
  folded = text_search.fold("{@person.name(:given_name)} {@filing.search_forms.join(" ")}")
  Set.of(folded.words().list().map(term => Text(term))).keys().join(" ")
}

// What a reader should know before relying on this entry.
pub fn Entry.notes(self) -> List<Text> {
  @person.contradictions.map(side_by_side) + @person.findings.filter_map(note_on)
}

fn side_by_side(contradiction: people.Contradiction) -> Text {
  clues = contradiction.parties.map(party => quoted(party.finding))
  "{contradiction.title()}: {clues.join(", ")}."
}

fn note_on(finding: Finding) -> Text? {
  reading = finding.mark.read_as
  subject: Text = if reading.is_empty() {
    quoted(finding)
  } else {
    "{quoted(finding)} is read as “{reading}”, which"
  }

  if finding.mark.is_set_aside { return "{subject} is set aside." }
  if finding.is_unreadable() { return "{subject} can't be read." }
  if not reading.is_empty() { return "{quoted(finding)} is read as “{reading}”." }
  if finding.carved.has('?') { "{subject} is worn." } else { none }
}

fn quoted(finding: Finding) -> Text { "{finding.mark.kind.label} “{finding.carved}”" }

// Someone whose clues contradict each other can't be ruled out of any year.
pub fn Entry.could_have_died_in(self, year: u16) -> Bool {
  // A search by year never hides someone who could have died in it.
  claim every day: Day {
    if @person.lifespan.deaths.has(day) and date_of(day).year == year { result }
  }

  claim if not @person.contradictions.is_empty() { result }

  whole_year = DaySet.of([Span { first: day_of(year, 1, 1), last: day_of(year, 12, 31) }])
  deaths = @person.lifespan.deaths
  deaths.is_empty() or not deaths.intersection(whole_year).is_empty()
}
