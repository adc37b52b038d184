// The tools for typing an inscription on a keyboard that has no Polish letters.
import browser
import ../records/retyping { Losses }
import ../state/desk
import ./suggest_button { SuggestButton }

const letters = "ąćęłńóśźż?ĄĆĘŁŃÓŚŹŻ†"

pub view TypingBar() {
  <div class="tool-tray">
    for warning in warnings_about(desk.losses) {
      <p class="alert warning" role="status">{warning}</p>
    }
    <div class="letters" role="group" aria-label="Polish letters" lang="pl">
      for letter in letters.char_list() {
        <button class="small carved" on.mousedown.prevent={} on.click={insert("{letter}")}>
          "{letter}"
        </button>
      }
    </div>
    <div class="next-steps">
      <button
        disabled={desk.open_stone.inscription.is_blank()}
        on.click={desk.set_transcribing(false)}
      >
        "Mark the names and dates"
      </button>
      <SuggestButton/>
    </div>
  </div>
}

fn warnings_about(losses: Losses) -> List<Text> {
  var warnings = List<Text>()
  if losses.marks > 0 {
    warnings.push("This edit removed the words of {losses.marks.with_noun("mark", "marks")}.")
  }

  if losses.readings > 0 {
    lost = losses.readings.with_noun("mark lost its reading", "marks lost their readings")
    warnings.push("Because of this edit, {lost}.")
  }

  if losses.set_aside > 0 {
    marks_are = losses.set_aside.with_noun("mark is", "marks are")
    warnings.push("Because of this edit, {marks_are} no longer set aside.")
  }

  warnings
}

fn insert(letter: Str) {
  field = document.get_element_by_id("inscription")?.as<HTMLTextAreaElement>() else return
  up_to_caret = String.slice(field.value, 0, field.selection_start) + letter
  desk.type_inscription(
    up_to_caret + String.slice(field.value, field.selection_end, field.text_length)
  )
  Window.focus("inscription")
  Window.place_caret("inscription", up_to_caret)
}
