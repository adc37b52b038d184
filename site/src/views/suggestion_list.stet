// The suggested marks, for the volunteer to check one at a time or all at once.
import icons { Icon }
import ../records/people { read_clue }
import ../records/stone { most_people }
import ../state/desk
import ../state/suggester
import ../suggesting/accepting { Suggestion }
import ./colors { color_of }
import ./icon_button { IconButton }

pub view SuggestionList() {
  live suggestions = suggester.proposal.suggestions

  <section id="suggestions" class="suggestions" aria-label="Suggestions" tabindex="-1">
    <header>
      <p role="status">
        if @suggestions.is_empty() {
          "There's nothing to suggest."
        } else {
          <strong>{@suggestions.size.with_noun("suggestion", "suggestions")}</strong>
          " to check"
        }
      </p>
      if not @suggestions.is_empty() {
        <button class="primary small" on.click={suggester.accept_all()}>"Accept all"</button>
      }
      <IconButton label="Close suggestions" on.click={suggester.close()}>
        <Icon name={icons.x}/>
      </IconButton>
    </header>
    if suggester.proposal.people.size > most_people {
      <p class="alert warning">
        "A stone has room for {most_people} people, so suggestions for any more can't be accepted."
      </p>
    }
    if not @suggestions.is_empty() {
      <ul>
        for suggestion in @suggestions key suggestion.passage.start {
          <SuggestionRow suggestion={suggestion}/>
        }
      </ul>
    }
  </section>
}

view SuggestionRow(suggestion: Suggestion) {
  live meaning = read_clue(suggestion.kind, suggestion.carved).map(((_, meaning)) => meaning)

  <li class={color_of(suggestion.people[0])} class.shared={suggestion.people.size > 1}>
    <div class="words">
      <span class="kind">{suggestion.kind.label}</span>
      <span class="carved" lang="pl">{suggestion.carved}</span>
      if @meaning is some(meaning) {
        <small class="muted">{meaning}</small>
      } else if suggestion.kind.is_clue {
        <small class="warning">"This can't be read, so it wouldn't narrow the dates."</small>
      } else {
        <small class="muted">"Read as it's carved."</small>
      }
    </div>
    <PersonChoice suggestion={suggestion}/>
    <button
      id="accept-{suggestion.passage.start}"
      class="small"
      aria-label="Accept {suggestion.carved}"
      on.click={suggester.accept(suggestion.passage)}
    >
      "Accept"
    </button>
    <button
      id="dismiss-{suggestion.passage.start}"
      class="ghost small"
      aria-label="Dismiss {suggestion.carved}"
      on.click={suggester.dismiss(suggestion.passage)}
    >
      "Dismiss"
    </button>
  </li>
}

// This is the option for a surname that several people share.
const several = -1

view PersonChoice(suggestion: Suggestion) {
  live chosen: Int = if suggestion.people is [person] { person } else { several }

  <select
    aria-label="Person for {suggestion.carved}"
    value={@chosen}
    on.change={suggester.give(suggestion.passage, value)}
  >
    if @chosen == several {
      <option value="{several}">{suggestion.people.map(name_of).join(", ")}</option>
    }
    for person, _ in suggester.proposal.people key person {
      <option value="{person}">{label_of(person)}</option>
    }
  </select>
}

fn name_of(person: Size) -> Text {
  name = suggester.proposal.people.get(person)?.name else ""
  if name.is_empty() { "Person {person + 1}" } else { name }
}

fn label_of(person: Size) -> Text {
  number: Text = "Person {person + 1}"
  if name_of(person) == number { return number }
  "{name_of(person)} ({number}{if person < desk.open_stone.person_count { "" } else { ", new" }})"
}
