// The library of topics, which is saved in the browser, and its history.
import storage
import extra/undo
import ../rules/library { Change, Library }
import ../rules/sample

const storage_key = "library"

var history = undo.History<Library>.new(max_steps: 200)

// The field that the last change was typed in, until the writer leaves it.
var typing_in: Text? = none

// Undoing past another tab's change would erase that tab's work.
live saved = storage.slot(
  storage_key,
  Library { topics: sample.topics() },
  on.outside_change: forget_history(),
)

pub live current = @saved.value
pub live is_sample = @current.topics == sample.topics()
pub live is_unreadable = @saved.is_unreadable
pub live can_undo = @history.can_undo()
pub live can_redo = @history.can_redo()

// What's in the browser, whether or not it can be read.
pub fn saved_text() -> Text? { Storage.get(:local, storage_key) }

// The passages that are saved at this moment, even if this tab has missed another's change.
pub fn freshest() -> Library {
  @saved.read_again()
  @current
}

// A run of changes that are typed in the same `field` is undone as one.
pub fn make(change: Change, field: Text? = none) {
  before = @saved.change(it => replace(edit it, it.after(change)))
  if before == @current { return }
  if field is none or field != @typing_in { @history.record(before) }
  @typing_in = field
}

pub fn stop_typing() { @typing_in = none }

pub fn step_back() {
  var restored = copy @current
  if @history.undo(edit restored) { @saved.set(restored) }
  stop_typing()
}

pub fn step_forward() {
  var restored = copy @current
  if @history.redo(edit restored) { @saved.set(restored) }
  stop_typing()
}

fn forget_history() {
  @history.clear()
  stop_typing()
}
