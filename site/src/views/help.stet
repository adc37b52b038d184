// A short guide for a new volunteer.
import widgets/dialog
import widgets/shortcuts
import ../state/commands

const readings = [
  ("3 maja 19?2", "One ? is one worn digit, and every digit is tried."),
  ("3/15 maja 1890", "One day in both calendars. The second, new style, is taken."),
  ("żył lat 70", "“Lived 70 years”: died after the 70th birthday."),
  ("w 70 roku życia", "“In the 70th year”: died before the 70th birthday."),
  ("70", "Could mean either, so both are allowed."),
  ("około 1850", "“About 1850” has no limits, so it narrows nothing."),
  ("z Kowalskich", "A maiden name, filed with Kowalski and Kowalska."),
]

pub view Help(on.close) {
  <dialog.Dialog class="help" aria-label="Help" on.close={on.close()}>
    <h2 tabindex="-1" autofocus>"Indexing a stone"</h2>
    <ol>
      <li>"Press New stone, and type it just as it's carved."</li>
      <li>"Click a word. For a phrase, drag across it, or click its first and last words."</li>
      <li>"Choose whose words they are, and then what they are."</li>
    </ol>
    <p>
      "Or press "
      <strong>"Suggest marks"</strong>
      ", and check the page's guesses. Accept or dismiss "
      "each one, or give it to another person. Nothing is marked until you accept it."
    </p>
    <p>"Your work is saved only in this browser, so export a backup now and then."</p>
    <h3>"How words are read"</h3>
    <dl class="readings">
      for (carved, meaning) in readings key carved {
        <dt class="carved" lang="pl">{carved}</dt>
        <dd>{meaning}</dd>
      }
    </dl>
    <h3>"Keys"</h3>
    <p>"On the stone, ← and → move from word to word, and Shift selects several."</p>
    <shortcuts.Sheet class="keys" commands={commands.all}/>
    <footer><button on.click={on.close()}>"Close"</button></footer>
  </dialog.Dialog>
}
