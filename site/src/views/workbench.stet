// The screen on which a stone is transcribed and marked.
import ../state/desk
import ./headstone { Headstone }
import ./marking_bar { MarkingBar }
import ./person_card { PersonCard }
import ./stone_list { StoneList }

pub view Workbench() {
  <div class="workbench">
    <StoneList/>
    <section class="stone" aria-label="The stone">
      <div class="plot"><Headstone/></div>
      <MarkingBar/>
    </section>
    <section class="people" aria-label="People on this stone" tabindex="-1">
      for person in desk.persons { <PersonCard person={person}/> }
    </section>
  </div>
}
