// A spare copy of the passages, among the browser's files, where a save is known to be on disk. The
// passages themselves are in local storage, of which a browser that's killed can lose a minute.
//
// The copies are numbered, and the latest number is noted in local storage, after the passages. So
// a copy whose number isn't there has passages that aren't there either.
import browser
import json { Json }
import ../rules/library { Library }

const file_key = "spare"
const number_key = "spare-number"

data Spare { number: Int, passages: Library }
Spare is Json { is_saved = true }

// The number of the copy that was there when the page opened.
var first_number = 0

fn noted_number() -> Int { Storage.get(:local, number_key)?.to_int() else 0 }

pub type Finding = lost(Library) | nothing_lost | failed

pub fn look() -> Finding {
  text = match await Storage.get_file(file_key) {
    :found(file) => await Files.read_text(file) else return :failed
    :missing => return :nothing_lost
    :failed(_) => return :failed
  }

  // A copy that's damaged is of no use, so the next one may take its place.
  found = json.try_decode<Spare>(text) else return :nothing_lost
  @first_number = found.number
  if found.number > noted_number() { :lost(found.passages) } else { :nothing_lost }
}

// Where the passages that are being copied are. The copy's number is noted only if they're in local
// storage, so a copy of any others counts as lost, and comes back when the page next opens.
pub type Original = in_local_storage | only_in_this_tab

// Gives true once the copy is on disk.
pub fn save(passages: Library, original: Original) -> Bool {
  claim before Storage.set_file(key, _) { key == "spare" }

  number = max(noted_number(), @first_number) + 1
  if original == :in_local_storage { _ = Storage.set(:local, number_key, "{number}") }
  await Storage.set_file(file_key, File([json.encode(Spare { number, passages })], "spare.json"))
}
