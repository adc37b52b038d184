// Works out what a stone's marks say about each of its people.
import unicode
import ../dates/contradictions { Evidence, clues_of }
import ../dates/lifespan { Clue, Lifespan, narrow }
import ../reading/age_reader { read_age }
import ../reading/date_reader { read_date }
import ../reading/words { words_of }
import ./stone { Kind, Mark, Stone }
import ./wording

// A mark, with the words that it covers. A name has no clue, and nor does anything unreadable.
pub data Finding { mark: Mark, carved: Text, meaning: Text = "", clue: Clue? = none }

pub fn Finding.text(self) -> Str {
  if @mark.read_as.is_empty() { @carved } else { @mark.read_as }
}

pub fn Finding.is_unreadable(self) -> Bool { @mark.kind.is_clue and @clue is none }

// One clue of a contradiction, and what the others would have it be, if there's more to say.
pub data Party { finding: Finding, hint: Text }
pub data Contradiction { parties: List<Party> }

pub data Person {
  key number: Size,
  findings: List<Finding>,
  // If there's a contradiction, this has no days.
  lifespan: Lifespan,
  contradictions: List<Contradiction>,
}

pub fn people_on(stone: Stone) -> List<Person> {
  findings = marked_words(stone).map(understood)
  stone.people()
    .map(number => person_from(number, findings.filter(finding => finding.mark.person == number)))
}

// The marks with their words, which are yet to be read. Those of a kind are in the order of the
// text.
pub fn marked_words(source: Stone) -> List<Finding> {
  all_words = words_of(source.inscription)
  source.marks.sorted_by(mark => (Int(mark.kind), mark.passage.start)).map(mark => Finding {
    mark,
    carved: stone.carved(source.inscription, all_words, mark.passage),
  })
}

fn understood(finding: Finding) -> Finding {
  (clue, meaning) = read_clue(finding.mark.kind, finding.text()) else return finding
  Finding { ..finding, clue, meaning }
}

// The clue in some words, and a sentence that says how they were understood.
pub fn read_clue(kind: Kind, text: Str) -> (Clue, Text)? {
  match kind {
    :birth => read_date(text).map(date => (Clue.born(date.days), date.meaning))
    :death => read_date(text).map(date => (Clue.died(date.days), date.meaning))
    :age => read_age(text).map(age => (Clue.aged(age.ages), age.meaning))
    :given_name | :surname | :maiden_name => none
  }
}

fn person_from(number: Size, findings: [Finding]) -> Person {
  var evidence = List<Evidence>()
  for mark_id, finding in findings {
    if finding.clue is some(clue) and not finding.mark.is_set_aside {
      evidence.push(Evidence { mark_id, clue })
    }
  }

  Person {
    number,
    findings,
    lifespan: narrow(clues_of(evidence)),
    contradictions: contradictions.contradictions(evidence)
      .map(group => explained(group, findings)),
  }
}

fn explained(group: [Evidence], findings: [Finding]) -> Contradiction {
  Contradiction {
    parties: group.map(piece => Party {
      finding: findings[piece.mark_id],
      hint: hint_for(piece, group) else "",
    }),
  }
}

fn hint_for(piece: Evidence, group: [Evidence]) -> Text? {
  if group.size < 3 { return none }
  others = narrow(clues_of(group.filter(other => other.mark_id != piece.mark_id)))
  match piece.clue {
    :born(_) => "The others give {wording.range_text(others.births)}."
    :died(_) => "The others give {wording.range_text(others.deaths)}."
    :aged(_) if group.count(other => other.clue is :aged(_)) == 1 => {
      age = wording.age_text(try others.births.range(), try others.deaths.range())
      "The dates give an age of {age}."
    }
    :aged(_) => none
  }
}

pub fn Contradiction.title(self) -> Str {
  match @parties.map(party => party.finding.mark.kind) {
    [_] => "The calendar has no such date"
    [:birth, :death] => "The birth comes after the death"
    [_, _] => "These can't both be true"
    else => "These can't all be true"
  }
}

pub fn Person.marked(self, kind: Kind) -> List<Finding> {
  @findings.filter(finding => finding.mark.kind == kind)
}

// One kind of name, as it's read, on one line.
pub fn Person.name(self, kind: Kind) -> Text {
  unicode.words(@marked(kind).map(finding => Text(finding.text())).join(" ")).join(" ")
}

pub fn Person.short_name(self) -> Text {
  [@name(:given_name), @name(:surname)].first_where(name => not name.is_empty())
    else "Person {@number + 1}"
}

pub fn Person.full_name(self) -> Text {
  name = "{@name(:given_name)} {@name(:surname)}"
  if name.is_blank() { @short_name() } else { name.trim() }
}
