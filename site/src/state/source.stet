// The working passages, which are saved in the browser's local storage as they're changed.
import storage
import ../rules/library { Change, Library }
import ../rules/sample
import ./recovery
import ./undoing

const storage_key = "library"

// Undoing past another tab's change would erase that tab's work.
live saved = storage.slot(
  storage_key,
  Library { topics: sample.topics() },
  on.outside_change: undoing.forget(),
)

pub live current = @saved.value
pub live is_sample = @current.topics == sample.topics()
pub live is_unreadable = @saved.is_unreadable

// Whether the latest change couldn't be saved, and so is only in this tab.
pub live is_unsaved = @saved.has_failed

// What's in the browser, whether or not it can be read.
pub fn saved_text() -> Text? { Storage.get(:local, storage_key) }

// The passages at this moment, even if this tab has missed another's change. It's none while the
// sample stands in, because nothing is saved or it can't be read.
pub fn read_again() -> Library? {
  @saved.read_again()
  @saved.found
}

// `field` names the one that the change was typed in, if any.
pub fn make(change: Change, field: Text? = none) { save(:change(change, field)) }

pub fn step_back() { save(:undo) }

pub fn step_forward() { save(:redo) }

type Edit = change(Change, field: Text?) | undo | redo

// All that a writer does to the passages comes through here, so each edit gets its spare copy.
fn save(wanted: Edit) {
  match wanted {
    :change(change, field) => {
      before = @saved.change(it => replace(edit it, it.with_change(change)))
      if before == @current { return }
      undoing.record(before, field)
    }
    :undo => @saved.set(undoing.back_from(@current) else return)
    :redo => @saved.set(undoing.forward_from(@current) else return)
  }

  recovery.copy_soon()
}

// Puts back the passages that a crash took.
pub fn bring_back(lost: Library) {
  undoing.record_recovery(@current)
  @saved.set(lost)
}
