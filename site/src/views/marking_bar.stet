// Assigns the selected words to a person, as a name, a date or an age.
import icons { Icon }
import markup
import ../records/stone { Kind, Target, most_people }
import ../state/commands
import ../state/desk
import ../state/marker
import ./colors { color_of }
import ./icon_button { IconButton }
import ./suggest_button { SuggestButton }

pub view MarkingBar() {
  <div class="tool-tray">
    <Prompt/>
    <div class="middle">
      <div class="targets" role="group" aria-label="Whose words these are">
        for person in desk.persons {
          <TargetButton
            target={:person(person.number)}
            class={color_of(person.number)}
            name={person.short_name()}
          />
        }
        if desk.persons.size > 1 { <TargetButton target={:everyone} name="Everyone"/> }
        <button
          class="ghost small"
          disabled={desk.persons.size == most_people}
          on.click={marker.add_person()}
        >
          <Icon name={icons.plus}/>"Add person"
        </button>
      </div>
      <SuggestButton class="small"/>
    </div>
    <div class="kinds" role="group" aria-label="What these words are">
      for kind in Kind.all {
        <button
          class="small"
          data-tip="Shortcut"
          data-tip-keys={markup.attribute_text(commands.key_for(kind).upper_ascii())}
          disabled={marker.passage is none}
          on.click={marker.mark_as(kind)}
        >
          {kind.label}
        </button>
      }
    </div>
  </div>
}

view Prompt() {
  <p class="prompt" role="status">
    if marker.selected_text is some(text) {
      <q class="carved" lang="pl">{text}</q>
      if marker.selected?.is_open == true {
        <small class="muted">"For a phrase, click its last word."</small>
      }
      <IconButton label="Clear selection" on.click={marker.clear()}>
        <Icon name={icons.x}/>
      </IconButton>
    } else {
      "Select words on the stone, then say whose and what they are."
    }
  </p>
}

view TargetButton(target: Target, name: Str, ...button) {
  <button
    class="target small"
    aria-label="Mark for {name}"
    aria-pressed={marker.target == target}
    on.click={marker.choose(target)}
    ...
  >
    {name.first_chars(24)}
  </button>
}
