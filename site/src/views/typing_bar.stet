// The tools for typing an inscription on a keyboard that has no Polish letters.
import browser
import ../state/desk

const letters = "ąćęłńóśźż?ĄĆĘŁŃÓŚŹŻ†"

pub view TypingBar() {
  <div class="tool-tray">
    if desk.lost_marks > 0 {
      <p class="alert warning" role="status">
        "This edit removed the words of {desk.lost_marks.with_noun("mark", "marks")}."
      </p>
    }
    <div class="letters" role="group" aria-label="Polish letters" lang="pl">
      for letter in letters.char_list() {
        <button class="small carved" on.mousedown.prevent={} on.click={insert("{letter}")}>
          "{letter}"
        </button>
      }
    </div>
    <button
      disabled={desk.open_stone.inscription.is_blank()}
      on.click={desk.set_transcribing(false)}
    >
      "Mark the names and dates"
    </button>
  </div>
}

fn insert(letter: Str) {
  field = document.get_element_by_id("inscription")?.as<HTMLTextAreaElement>() else return
  up_to_caret = String.slice(field.value, 0, field.selection_start) + letter
  desk.type_inscription(
    up_to_caret + String.slice(field.value, field.selection_end, field.text_length)
  )
  Window.focus("inscription")
  Window.place_caret("inscription", up_to_caret)
}
