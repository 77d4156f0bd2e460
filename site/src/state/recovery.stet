// Keeps a crash from taking back the passages. They're copied to disk when the page opens, after
// each edit, and before they're issued. The copy that's there may have what the last crash took, so
// it's looked at before any other takes its place.
import ../rules/library { Library }
import ./source
import ./spare

// Whether the latest try to put the passages on disk failed.
pub var is_at_risk = false

var has_looked_at_spare = false

task copy_on_opening { copy_soon() }

pub action copy_soon() {
  queue if running

  // The writer has been told of a save that failed, and a copy could come back over another tab's.
  if not source.is_unsaved { _ = await copy_now() }
}

// The working passages, once a crash can't take them back. It's none if they can't be put on disk.
pub fn safe_passages() -> Library? {
  match await copy_now() {
    :copied(passages) => passages
    :sample_stands_in => source.current
    :failed => none
  }
}

// While the sample stands in for saved passages, a crash has no edit to take back.
type Outcome = copied(Library) | sample_stands_in | failed

fn copy_now() -> Outcome {
  if not @has_looked_at_spare { await recover() }
  passages = source.read_again() else return :sample_stands_in
  original: spare.Original = if source.is_unsaved { :only_in_this_tab } else { :in_local_storage }
  is_on_disk = @has_looked_at_spare and await spare.save(passages, original)
  @is_at_risk = not is_on_disk
  if is_on_disk { :copied(passages) } else { :failed }
}

// If the spare can't be looked at, it's left as it is, and the next copy tries again.
fn recover() {
  match await spare.look() {
    :failed => return
    :nothing_lost => {}
    :lost(passages) => source.bring_back(passages)
  }

  @has_looked_at_spare = true
}
