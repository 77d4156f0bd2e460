// The earlier and later versions of the passages, for Undo and Redo.
import extra/undo
import ../rules/library { Library }

var versions = undo.History<Library>.new(max_steps: 200)

// The field that the last change was typed in, until the writer leaves it.
var typing_in: Text? = none

pub live can_undo = @versions.can_undo()
pub live can_redo = @versions.can_redo()

// A run of changes that are typed in the same `field` is undone as one.
pub fn record(before: Library, field: Text?) {
  if field is none or field != @typing_in { @versions.record(before) }
  @typing_in = field
}

pub fn stop_typing() { @typing_in = none }

// The passages are about to give way to those that a crash took back. If the writer has edited them
// since the page opened, Undo leads back to that.
pub fn record_recovery(before: Library) {
  if @versions.can_undo() { @versions.record(before) }
}

// The passages that Undo leads to from these, if any.
pub fn back_from(take passages: Library) -> Library? {
  stop_typing()
  if @versions.undo(edit passages) { passages } else { none }
}

// The passages that Redo leads to from these, if any.
pub fn forward_from(take passages: Library) -> Library? {
  stop_typing()
  if @versions.redo(edit passages) { passages } else { none }
}

pub fn forget() {
  @versions.clear()
  stop_typing()
}
