// Lets a volunteer say how some marked words should be read. The carved words are never changed.
import unicode
import widgets/dialog
import ../records/people { Finding, read_clue }
import ../records/stone { Kind }
import ../state/desk

table advice(kind: Kind) -> Str {
  :given_name              => "Such as Jan, where the stone has Jana."
  :surname or :maiden_name => "The index files the name by this, such as Nowak for Nowaka."
  :birth or :death         => "Such as 3 V 19?2, or maj 1912."
  :age                     => "Such as żył lat 70, or w 70 roku życia."
}

pub view ReadingDialog(finding: Finding, on.close) {
  var typed = finding.mark.read_as
  var is_set_aside = finding.mark.is_set_aside

  live read_as = Text(unicode.trim(@typed))
  live clue =
    read_clue(finding.mark.kind, if @read_as.is_empty() { finding.carved } else { @read_as })

  fn save() {
    desk.change(it => it.interpret(finding.mark, @read_as, @is_set_aside))
    on.close()
  }

  <dialog.Dialog aria-label="How to read these words" on.close={on.close()}>
    <form on.submit={save()}>
      <h2>"{finding.mark.kind.label}: "<q lang="pl">{finding.carved}</q></h2>
      <label>
        "Read as"
        <input
          aria-label="Read as"
          lang="pl"
          autocomplete="off"
          placeholder={finding.carved}
          value={edit @typed}
        />
        <small>
          "{advice(finding.mark.kind)} Your reading is shown and exported beside the carved words."
        </small>
      </label>
      if finding.mark.kind.is_clue {
        <p class="alert" role="status">
          {@clue.map(((_, meaning)) => meaning) else "This can't be read."}
        </p>
        <label>
          <input type="checkbox" checked={edit @is_set_aside}/>
          "Set this clue aside, so that it doesn't narrow the dates"
        </label>
      }
      <footer>
        <button type="button" on.click={on.close()}>"Cancel"</button>
        <button class="primary">"Save"</button>
      </footer>
    </form>
  </dialog.Dialog>
}
