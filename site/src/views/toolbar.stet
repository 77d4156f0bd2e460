import icons { Icon }
import uploads
import widgets/dialog
import widgets/menus
import ../state/sharing
import ../state/source
import ../state/undoing

pub view Toolbar() {
  <button
    class="ghost icon"
    aria-label="Undo"
    data-tip="Undo"
    disabled={not undoing.can_undo}
    on.click={source.step_back()}
  >
    <Icon name={icons.undo_2}/>
  </button>
  <button
    class="ghost icon"
    aria-label="Redo"
    data-tip="Redo"
    disabled={not undoing.can_redo}
    on.click={source.step_forward()}
  >
    <Icon name={icons.redo_2}/>
  </button>
  <FileMenu/>
}

view FileMenu() {
  var is_opening = false

  fn open(files: [File]) {
    sharing.open_file(files.first() else return)
    @is_opening = false
  }

  <menus.Menu class="ghost">
    view label() { "File"<Icon name={icons.chevron_down}/> }
    <menus.MenuItem on.click={sharing.download()}>"Download the passages"</menus.MenuItem>
    <menus.MenuItem on.click={@is_opening = true}>"Open passages…"</menus.MenuItem>
    <menus.MenuItem disabled={source.is_sample} on.click={sharing.restore_sample()}>
      "Restore the sample"
    </menus.MenuItem>
  </menus.Menu>
  if @is_opening {
    <dialog.Dialog aria-label="Open passages" on.close={@is_opening = false}>
      <h2>"Open passages"</h2>
      <p>
        "The file's topics take the place of all those that are here. "
        "Any editions that it has beyond these are added, for good."
      </p>
      <uploads.DropZone class="empty" on.files={open(value)}>
        <p>"Drop a file of passages here."</p>
        <uploads.FileButton accept=".json" multiple={false} on.files={open(value)}>
          "Choose a file"
        </uploads.FileButton>
      </uploads.DropZone>
      <footer><button on.click={@is_opening = false}>"Cancel"</button></footer>
    </dialog.Dialog>
  }
}
