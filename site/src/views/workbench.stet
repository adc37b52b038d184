// The screen on which a stone is transcribed and marked.
import icons { Icon }
import ../records/stone { Listed }
import ../state/cemetery
import ../state/desk
import ../state/suggester
import ./headstone { Headstone }
import ./icon_button { IconButton }
import ./lifelines { Lifelines }
import ./marking_bar { MarkingBar }
import ./person_card { PersonCard }
import ./stone_list { StoneList }
import ./suggestion_list { SuggestionList }
import ./typing_bar { TypingBar }

pub view Workbench() {
  <div class="workbench">
    <StoneList/>
    if desk.current is some(listed) {
      <section class="stone" aria-label="The stone">
        <Toolbar listed={listed}/>
        <div class="plot"><Headstone/></div>
        if desk.is_transcribing { <TypingBar/> } else { <MarkingBar/> }
      </section>
      <section class="people" aria-label="People on this stone" tabindex="-1" key={listed.id}>
        if suggester.is_checking { <SuggestionList/> }
        <Lifelines/>
        for person in desk.persons { <PersonCard person={person}/> }
      </section>
    } else {
      <p class="empty">"There are no stones yet. Press New stone, and type what's carved on it."</p>
    }
  </div>
}

view Toolbar(listed: Listed) {
  <div class="toolbar">
    <input
      key={listed.id}
      aria-label="Where the stone is"
      placeholder="Section, row and grave"
      value={listed.stone.place}
      on.input={desk.type_place(value)}
    />
    <button
      class="small"
      aria-pressed={desk.is_transcribing}
      on.click={desk.set_transcribing(not desk.is_transcribing)}
    >
      <Icon name={icons.pencil}/>"Edit text"
    </button>
    <IconButton label="Undo" disabled={not desk.can_undo} on.click={desk.undo_step()}>
      <Icon name={icons.undo_2}/>
    </IconButton>
    <IconButton label="Redo" disabled={not desk.can_redo} on.click={desk.redo_step()}>
      <Icon name={icons.redo_2}/>
    </IconButton>
    <IconButton label="Delete stone" on.click={cemetery.delete(listed)}>
      <Icon name={icons.trash_2}/>
    </IconButton>
  </div>
}
