// The editions that have been issued. They're kept apart from the passages and their Undo, and
// among the browser's files, where a save is known to be on disk and has room to grow.
import browser
import json
import storage
import worker
import ../editions/history { Addition, History }
import ../editions/refusal { Refusal }

const storage_key = "editions"

// What was saved when this tab last looked.
pub var current = History()
pub var is_loading = true
pub var is_unreadable = false

live other_tabs = storage.watch(storage_key, on.outside_change: look_again())

task look_first { _ = await load() }

action look_again() {
  queue if running

  _ = await load()
}

// This is none if what's saved can't be read.
pub fn load() -> History? {
  found: History? = match await Storage.get_file(storage_key) {
    :found(file) => json.try_decode<History>(await Files.read_text(file) else "")
    :missing => History()
    :failed(_) => none
  }

  @is_loading = false
  @is_unreadable = found is none
  if found is some(saved) { @current = saved }
  found
}

fn save(longer: History) -> Bool {
  await Storage.set_file(storage_key, File([json.encode(longer)], "editions.json"))
}

// `added` has how many editions there were, and how many there are now. A failure comes with words
// to follow "since".
pub type Outcome = added(from: Int, to: Int) | refused(Refusal) | failed(why: Text)

const unsaved = Outcome.failed("this browser couldn't save any more, and its storage may be full")

// A lock's closure can't give a value, so it leaves it here.
var outcome = unsaved

pub fn add(addition: Addition) -> Outcome {
  await take_turn(() => {
    ended = await check_and_save(addition)
    @outcome = ended
  }) catch _ {
    return unsaved
  }

  @outcome
}

// Tabs take turns, so that each one adds to all that the others have saved.
fn take_turn(work: fn()) {
  // A browser has locks only for a page that's served over https, or from the same computer.
  if not window.is_secure_context { return await work() }
  _ = await navigator.locks.request(storage_key, _ => await work())
}

fn check_and_save(addition: Addition) -> Outcome {
  // What's saved begins with all the editions that have just been read, unchanged.
  claim before save(now) {
    last load returned some(was) and every at, it in was.issued { now.issued.get(at) == it }
  }

  before = await load() else return :failed("the editions saved in this browser can't be read")

  // This makes every build's manual, so it's done in a worker if the browser will start one.
  (longer, refusal) =
    await worker.run(() => before.with_addition(addition)) else before.with_addition(addition)
  if refusal is some(why) { return :refused(why) }
  if longer == before { return :added(before.issued.size, before.issued.size) }

  // A proof can't see into a worker, so its answer is checked.
  if not longer.begins_with(before) { panic("an edition would have been changed or lost") }

  // With no lock, another tab may have saved meanwhile.
  if await load() != before { return :failed("another tab has just added an edition") }
  if not await save(longer) { return unsaved }
  @current = longer
  :added(before.issued.size, longer.issued.size)
}
