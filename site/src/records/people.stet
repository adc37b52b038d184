// Works out what a stone's marks say about each of its people.
import unicode
import ../dates/ages { Age, Life, Period }
import ../dates/contradictions { Evidence, clues_of, is_impossible }
import ../dates/lifespan { Clue, Lifespan, all_allow, narrow }
import ../reading/age_reader { read_age }
import ../reading/date_reader { read_date }
import ../reading/words { words_of }
import ./stone { Kind, Mark, Stone }
import ./wording

// A mark, with the words that it covers. A name has no clue, and nor does anything unreadable.
pub data Finding { mark: Mark, carved: Text, meaning: Text = "", clue: Clue? = none }

pub fn Finding.text(self) -> Str {
  if @mark.read_as.is_empty() { @carved } else { @mark.read_as }
}

pub fn Finding.is_unreadable(self) -> Bool { @mark.kind.is_clue and @clue is none }

// One clue of a contradiction, and what the others would have it be, if there's more to say.
pub data Party { finding: Finding, hint: Text }
pub data Contradiction { parties: List<Party> }

pub type Person {
  pub readonly key number: Size,
  pub readonly findings: List<Finding>,
  pub readonly lifespan: Lifespan,
  pub readonly contradictions: List<Contradiction>,
}
  // The dates come from all of the clues that count, and from nothing else.
  claim @lifespan == narrow(counted(@findings))
  claim every life: Life {
    if fits(life, @findings) { @lifespan.has(life) }
  }
  // Someone has no dates exactly when there's a contradiction to show.
  claim @contradictions.is_empty() == not @lifespan.births.is_empty()
  claim @contradictions.is_empty() == not @lifespan.deaths.is_empty()
  claim every contradiction in @contradictions { is_fair(contradiction, @findings) }

pub spec fn counts(finding: Finding) -> Bool {
  finding.clue is not none and not finding.mark.is_set_aside
}

pub spec fn counted(findings: [Finding]) -> [Clue] {
  findings.filter_map(finding => if counts(finding) { finding.clue } else { none })
}

pub spec fn fits(life: Life, findings: [Finding]) -> Bool {
  is_in_time(life) and every finding in findings {
    if counts(finding) and finding.clue is some(clue) { clue.allows(life) }
  }
}

// A contradiction shows some of these findings, which all count, and which no life could satisfy.
pub spec fn is_fair(contradiction: Contradiction, findings: [Finding]) -> Bool {
  not contradiction.parties.is_empty()
    and (every party in contradiction.parties {
      findings.has(party.finding) and counts(party.finding)
    })
    and every life: Life {
      not is_in_time(life) or any party in contradiction.parties {
        party.finding.clue is some(clue) and not clue.allows(life)
      }
    }
}

pub spec fn is_in_time(life: Life) -> Bool { all_allow([], life) }

// The words that a mark covers.
pub spec fn words_under(mark: Mark, source: Stone) -> Str {
  stone.carved(source.inscription, words_of(source.inscription), mark.passage)
}

// What a mark says, by the volunteer's reading if there is one.
pub spec fn clue_from(mark: Mark, source: Stone) -> Clue? {
  text = if mark.read_as == "" { words_under(mark, source) } else { mark.read_as }
  if read_clue(mark.kind, text) is some((clue, _)) { clue } else { none }
}

// Whether a life fits this person's marks, leaving out any that's unread or set aside.
pub spec fn marks_allow(source: Stone, person: Size, life: Life) -> Bool {
  is_in_time(life) and every mark in source.marks {
    if mark.person == person and not mark.is_set_aside and clue_from(mark, source) is some(clue) {
      clue.allows(life)
    }
  }
}

pub fn people_on(stone: Stone) -> List<Person> {
  claim result.size == stone.person_count and every at, person in result { person.number == at }

  // Each person has all their own marks and nobody else's, each with what its own words say.
  claim every person in result {
    every mark: Mark {
      person.findings.any(finding => finding.mark == mark)
        == (stone.marks.has(mark) and mark.person == person.number)
    }
  }

  claim every person in result {
    every finding in person.findings {
      finding.carved == words_under(finding.mark, stone)
        and finding.clue == clue_from(finding.mark, stone)
    }
  }

  // No true date is lost to someone else's clue, or to one that's unread or set aside.
  claim every person in result {
    every life: Life {
      if marks_allow(stone, person.number, life) {
        fits(life, person.findings) and person.lifespan.has(life)
      }
    }
  }

  findings = findings_on(stone)
  stone.people()
    .map(number => person_from(number, findings.filter(finding => finding.mark.person == number)))
}

fn findings_on(stone: Stone) -> List<Finding> {
  claim every mark: Mark {
    result.any(finding => finding.mark == mark) == stone.marks.has(mark)
  }

  claim every finding in result {
    finding.carved == words_under(finding.mark, stone)
      and finding.clue == clue_from(finding.mark, stone)
  }

  marked_words(stone).map(understood)
}

// The marks with their words, which are yet to be read. Those of a kind are in the order of the
// text.
pub fn marked_words(source: Stone) -> List<Finding> {
  claim is_permutation(result.map(finding => finding.mark), source.marks)
  claim every finding in result {
    finding.carved == words_under(finding.mark, source) and finding.clue is none
  }

  all_words = words_of(source.inscription)
  source.marks.sorted_by(mark => (Int(mark.kind), mark.passage.start)).map(mark => Finding {
    mark,
    carved: stone.carved(source.inscription, all_words, mark.passage),
  })
}

fn understood(finding: Finding) -> Finding {
  (clue, meaning) = read_clue(finding.mark.kind, finding.text()) else return finding
  Finding { ..finding, clue, meaning }
}

// The clue in some words, and a sentence that says how they were understood.
pub fn read_clue(kind: Kind, text: Str) -> (Clue, Text)? {
  claim if result is some((clue, _)) {
    match clue {
      :born(_) => kind == :birth
      :died(_) => kind == :death
      :aged(_) => kind == :age
    }
  }

  match kind {
    :birth => read_date(text).map(date => (Clue.born(date.days), date.meaning))
    :death => read_date(text).map(date => (Clue.died(date.days), date.meaning))
    :age => read_age(text).map(age => (Clue.aged(age.ages), age.meaning))
    :given_name | :surname | :maiden_name => none
  }
}

fn person_from(number: Size, findings: [Finding]) -> Person {
  claim result.number == number and result.findings == findings

  evidence = evidence_in(findings)
  prove every life: Life {
    if fits(life, findings) { all_allow(counted(findings), life) }
  }

  Person {
    number,
    findings,
    lifespan: narrow(clues_of(evidence)),
    contradictions: contradictions.contradictions(evidence)
      .map(group => explained(group, findings)),
  }
}

spec fn is_from(piece: Evidence, findings: [Finding]) -> Bool {
  0 <= piece.mark_id < findings.size
    and counts(findings[piece.mark_id])
    and findings[piece.mark_id].clue == piece.clue
}

fn evidence_in(findings: [Finding]) -> List<Evidence> {
  claim result.map(piece => piece.clue) == counted(findings)
  claim every piece in result { is_from(piece, findings) }

  var evidence = List<Evidence>()
  for mark_id, finding in findings {
    if finding.clue is some(clue) and not finding.mark.is_set_aside {
      evidence.push(Evidence { mark_id, clue })
    }
  }

  evidence
}

fn explained(group: [Evidence], findings: [Finding]) -> Contradiction {
  claim if not group.is_empty()
      and is_impossible(group)
      and every piece in group { is_from(piece, findings) } {
    is_fair(result, findings)
  }

  Contradiction {
    parties: group.map(piece => Party {
      finding: findings[piece.mark_id],
      hint: hint_for(piece, group) else "",
    }),
  }
}

fn hint_for(piece: Evidence, group: [Evidence]) -> Text? {
  if group.size < 3 { return none }
  others = narrow(clues_of(group.filter(other => other.mark_id != piece.mark_id)))
  match piece.clue {
    :born(_) => "The others give {wording.summary(others.births)}."
    :died(_) => "The others give {wording.summary(others.deaths)}."
    :aged(readings) if group.count(other => other.clue is :aged(_)) == 1 => {
      (least, most) = wording.ages_between(try others.births.range(), try others.deaths.range())

      // The carved age may lie in a gap between these, or be wrong by less than a year.
      given = Age.counted(Period {}, u16(least), u16(most), :year, :completed)
      if readings.any(reading => reading.overlap(given) is not none) { return none }
      "The dates give an age of {least}{if least == most { "" } else { " to {most}" }}."
    }
    :aged(_) => none
  }
}

pub fn Contradiction.title(self) -> Str {
  match @parties.map(party => party.finding.mark.kind) {
    [_] => "The calendar has no such date"
    [:birth, :death] => "The birth comes after the death"
    [_, _] => "These can't both be true"
    else => "These can't all be true"
  }
}

pub fn Person.marked(self, kind: Kind) -> List<Finding> {
  @findings.filter(finding => finding.mark.kind == kind)
}

// One kind of name, as it's read, on one line.
pub fn Person.name(self, kind: Kind) -> Text {
  unicode.words(@marked(kind).map(finding => Text(finding.text())).join(" ")).join(" ")
}

pub fn Person.short_name(self) -> Text {
  [@name(:given_name), @name(:surname)].first_where(name => not name.is_empty())
    else "Person {@number + 1}"
}

pub fn Person.full_name(self) -> Text {
  name = "{@name(:given_name)} {@name(:surname)}"
  if name.is_blank() { @short_name() } else { name.trim() }
}
