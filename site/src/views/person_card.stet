// What's known of one person: their possible dates, and the marks that those come from.
import icons { Icon }
import ../dates/day_set { DaySet }
import ../records/people { Contradiction, Finding, Person }
import ../records/wording
import ../state/desk
import ../state/marker
import ./colors { color_of }
import ./icon_button { IconButton }
import ./reading_dialog { ReadingDialog }

const most_spans_listed = 40

pub view PersonCard(person: Person) {
  <article class="person {color_of(person.number)}" aria-label={person.full_name()}>
    <header>
      <h2>{person.full_name()}" "<small>{person.name(:maiden_name)}</small></h2>
      <IconButton
        label="Remove {person.full_name()}"
        on.click={marker.remove_person(person.number)}
      >
        <Icon name={icons.user_x}/>
      </IconButton>
    </header>
    if person.findings.is_empty() {
      <p class="muted">"Nothing is marked for this person yet."</p>
    } else if person.contradictions.is_empty() {
      <dl>
        <PossibleDates label="Born" days={person.lifespan.births}/>
        <PossibleDates label="Died" days={person.lifespan.deaths}/>
      </dl>
    }
    for i, contradiction in person.contradictions key i {
      <ContradictionBox contradiction={contradiction}/>
    }
    <ul class="findings">
      for i, finding in person.findings key i { <FindingRow finding={finding}/> }
    </ul>
  </article>
}

view PossibleDates(label: Str, days: DaySet) {
  <div>
    <dt>{label}</dt>
    <dd class="range">{wording.range_text(days)}</dd>
    if days.spans.size > 1 {
      <dd>
        <details>
          <summary>"{days.spans.size} separate possibilities"</summary>
          <ul class="spans">
            for span in days.spans[..min(days.spans.size, most_spans_listed)] key span.first {
              <li>{wording.span_text(span)}</li>
            }
            if days.spans.size > most_spans_listed {
              <li>"and {days.spans.size - most_spans_listed} more"</li>
            }
          </ul>
        </details>
      </dd>
    }
  </div>
}

view ContradictionBox(contradiction: Contradiction) {
  <section class="contradiction" role="group" aria-label="Contradiction">
    <h3><Icon name={icons.triangle_alert}/>{contradiction.title()}</h3>
    <ul>
      for i, party in contradiction.parties key i {
        <li>
          <span class="kind">{party.finding.mark.kind.label}</span>
          <CarvedWords finding={party.finding}/>
          <small>
            if party.hint.is_empty() { {party.finding.meaning} } else { {party.hint} }
          </small>
        </li>
      }
    </ul>
    <small>
      "Check them against the stone. If the mason slipped, set one aside with "
      <Icon name={icons.glasses}/>
      "."
    </small>
  </section>
}

view FindingRow(finding: Finding) {
  // If another tab changes what's in this row, the dialog closes and doesn't move on to that.
  var being_read: Finding? = none

  <li class.set-aside={finding.mark.is_set_aside}>
    <span class="kind">{finding.mark.kind.label}</span>
    <div>
      <CarvedWords finding={finding}/>
      if finding.mark.is_set_aside {
        <small class="warning">"This is set aside, so it doesn't narrow the dates."</small>
      } else if finding.is_unreadable() {
        <small class="warning">"This can't be read, so it doesn't narrow the dates."</small>
      } else if not finding.meaning.is_empty() {
        <small class="muted">{finding.meaning}</small>
      }
    </div>
    <div class="actions">
      <IconButton label="Change how {finding.carved} is read" on.click={@being_read = finding}>
        <Icon name={icons.glasses}/>
      </IconButton>
      <IconButton
        label="Unmark {finding.carved}"
        on.click={desk.change(it => it.remove_mark(finding.mark))}
      >
        <Icon name={icons.x}/>
      </IconButton>
    </div>
    if @being_read == finding {
      <ReadingDialog finding={finding} on.close={@being_read = none}/>
    }
  </li>
}

view CarvedWords(finding: Finding) {
  <p>
    <span class="carved" lang="pl">{finding.carved}</span>
    if not finding.mark.read_as.is_empty() {
      " "<em class="read-as">"read as {finding.mark.read_as}"</em>
    }
  </p>
}
