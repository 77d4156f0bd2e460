// The library of topics, which is saved in the browser, and its history.
import storage
import extra/undo
import ../rules/library { Change, Library }
import ../rules/sample
import ./spare

const storage_key = "library"

var history = undo.History<Library>.new(max_steps: 200)

// The field that the last change was typed in, until the writer leaves it.
var typing_in: Text? = none

// Undoing past another tab's change would erase that tab's work.
live saved = storage.slot(
  storage_key,
  Library { topics: sample.topics() },
  on.outside_change: forget_history(),
)

pub live current = @saved.value
pub live is_sample = @current.topics == sample.topics()
pub live is_unreadable = @saved.is_unreadable
pub live can_undo = @history.can_undo()
pub live can_redo = @history.can_redo()

// What's in the browser, whether or not it can be read.
pub fn saved_text() -> Text? { Storage.get(:local, storage_key) }

var has_looked_for_spare = false

// Whether the latest try to put the passages on disk failed.
pub var is_at_risk = false

task secure_at_first { secure_soon() }

action secure_soon() {
  queue if running

  // The writer has been told of a save that failed, and a copy could come back over another tab's.
  if not @saved.has_failed { _ = await secure() }
}

// Gives the passages that are saved at this moment, even if this tab has missed another's change,
// once a crash can't take them back. It's none if they can't be put on disk.
pub fn secure() -> Library? {
  if not @has_looked_for_spare { await recover() }
  @saved.read_again()
  passages = @saved.found else return @current
  is_on_disk = @has_looked_for_spare and await spare.save(passages, not @saved.has_failed)
  @is_at_risk = not is_on_disk
  if is_on_disk { passages } else { none }
}

fn recover() {
  match await spare.look() {
    :failed => return
    :nothing_lost => {}
    :lost(passages) => {
      // Undo leads back to any edit that was made before these came.
      if @history.can_undo() { @history.record(@current) }
      @saved.set(passages)
    }
  }

  @has_looked_for_spare = true
}

// A run of changes that are typed in the same `field` is undone as one.
pub fn make(change: Change, field: Text? = none) {
  before = @saved.change(it => replace(edit it, it.after(change)))
  if before == @current { return }
  if field is none or field != @typing_in { @history.record(before) }
  @typing_in = field
  secure_soon()
}

pub fn stop_typing() { @typing_in = none }

pub fn step_back() {
  var restored = copy @current
  if @history.undo(edit restored) { restore(restored) }
  stop_typing()
}

pub fn step_forward() {
  var restored = copy @current
  if @history.redo(edit restored) { restore(restored) }
  stop_typing()
}

fn restore(passages: Library) {
  @saved.set(passages)
  secure_soon()
}

fn forget_history() {
  @history.clear()
  stop_typing()
}
