import icons { Icon }
import widgets/dialog
import widgets/tooltips
import ./state/cemetery
import ./state/commands
import ./views/help { Help }
import ./views/workbench { Workbench }

var shows_help = false

view Page() {
  <div on.keydown={commands.press(event)}>
    <header class="bar">
      <h1>"Gravestone Inscription Tagger"</h1>
      <div class="tools">
        <button class="ghost" on.click={@shows_help = true}>
          <Icon name={icons.circle_question_mark}/>"Help"
        </button>
      </div>
    </header>
    <main>
      if not cemetery.is_loading { <Workbench/> }
    </main>
    if @shows_help { <Help on.close={@shows_help = false}/> }
    <dialog.ConfirmDialog/>
    <tooltips.Tooltips/>
  </div>
}
