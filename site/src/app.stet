import widgets/dialog
import widgets/tooltips
import ./state/cemetery
import ./views/workbench { Workbench }

view Page() {
  <div>
    <header class="bar">
      <h1>"Gravestone Inscription Tagger"</h1>
    </header>
    <main>
      if not cemetery.is_loading { <Workbench/> }
    </main>
    <dialog.ConfirmDialog/>
    <tooltips.Tooltips/>
  </div>
}
