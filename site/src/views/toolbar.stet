import icons { Icon }
import ../state/source

pub view Toolbar() {
  <button
    class="ghost icon"
    aria-label="Undo"
    data-tip="Undo"
    disabled={not source.can_undo}
    on.click={source.step_back()}
  >
    <Icon name={icons.undo_2}/>
  </button>
  <button
    class="ghost icon"
    aria-label="Redo"
    data-tip="Redo"
    disabled={not source.can_redo}
    on.click={source.step_forward()}
  >
    <Icon name={icons.redo_2}/>
  </button>
}
