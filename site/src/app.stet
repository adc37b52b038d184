import icons { Icon }
import widgets/dialog
import widgets/tabs
import widgets/toasts
import widgets/tooltips
import ./state/cemetery
import ./state/commands
import ./state/desk
import ./views/file_buttons { FileButtons }
import ./views/help { Help }
import ./views/index_table { IndexTable }
import ./views/workbench { Workbench }

table Screen | label: Str {
  stones     | "Stones"
  index      | "Index"
}

var screen = Screen.stones
var shows_help = false

fn show_stone(id: Str) {
  desk.open(id)
  @screen = :stones
}

view Page() {
  <div on.keydown={if @screen == :stones { commands.press(event) }}>
    <header class="bar">
      <h1>"Gravestone Inscription Tagger"</h1>
      <tabs.Tabs
        id="screens"
        aria-label="Screens"
        items={Screen.all}
        selected={@screen}
        on.select={@screen = value}
      >
        view label(item) { {item.label} }
      </tabs.Tabs>
      <div class="tools">
        <FileButtons/>
        <button class="ghost" on.click={@shows_help = true}>
          <Icon name={icons.circle_question_mark}/>"Help"
        </button>
      </div>
    </header>
    <main>
      if cemetery.is_incomplete {
        <p class="alert warning" role="alert">
          "Some saved stones couldn't be read, so they aren't shown or exported."
        </p>
      }
      <tabs.Panel id="screens" class="screen">
        match @screen {
          _ if cemetery.is_loading => {}
          :stones => <Workbench/>
          :index => <IndexTable on.open={show_stone(value)}/>
        }
      </tabs.Panel>
    </main>
    if @shows_help { <Help on.close={@shows_help = false}/> }
    <dialog.ConfirmDialog/>
    <toasts.ToastList/>
    <tooltips.Tooltips/>
  </div>
}
