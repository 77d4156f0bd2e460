// Passes the library and the editions between writers as a file.
import browser
import widgets/dialog
import widgets/toasts
import ../editions/edition { Edition }
import ../editions/parcel { Parcel }
import ../rules/library { Library }
import ../rules/sample
import ./archive
import ./source

pub action download() {
  skip if running

  if await archive.load() is none {
    toasts.show("The saved editions can't be read, so the file may lack some.", kind: :warning)
  }

  packed = Parcel(source.current, archive.current.editions())
  Files.download(File([packed.write()], "workbench-passages.json"))
}

pub fn download_unreadable() {
  text = source.saved_text() else return
  Files.download(File([text], "workbench-passages-unreadable.json"))
}

pub action open_file(file: File) {
  queue if running

  text = await Files.read_text(file) else ""
  opened = Parcel.read(text) catch damage {
    return refuse(match damage {
      :in_passages(why) => "That isn't a file of passages, so nothing has changed ({why})."
      :in_edition(number, why) =>
        "The file's edition {number} can't be read, so nothing has changed ({why})."
      :unknown_predecessor(name) =>
        "A topic comes after “{name}”, which isn't in the file, so nothing has changed."
    })
  }

  // The editions go first, since the passages are replaced only if those are accepted.
  added = await add_editions(opened.editions) else return
  source.make(:replace_all(opened.passages))
  topics = opened.passages.topics.size.with_noun("topic", "topics")
  toasts.show(
    if added == 0 {
      "Opened {topics}. Undo brings back what was here."
    } else {
      "Opened {topics}, and added {added.with_noun("edition", "editions")}. Undo brings back the passages that were here."
    }
  )
}

// Gives how many were new, or says why the file is refused and gives none.
fn add_editions(editions: List<Edition>) -> Int? {
  if editions.is_empty() { return 0 }
  match await archive.add(:merge(editions)) {
    :added(from, to) => return to - from
    :refused(refusal) => refuse(
      "The file's edition {refusal.edition} is refused, since {refusal.why()}, so nothing has changed."
    )
    :failed(why) =>
      refuse("The file's editions can't be added, since {why}, so nothing has changed.")
  }

  none
}

fn refuse(message: Str) { toasts.show(message, kind: :error, duration: 10s) }

pub action restore_sample() {
  skip if running

  is_wanted = await dialog.confirm(
    "Restore the sample?",
    detail: "It takes the place of all the topics that are here. To keep those, download them first.",
    accept: "Restore",
    is_destructive: true,
  )
  if not is_wanted { return }
  source.make(:replace_all(Library { topics: sample.topics() }))
  toasts.show("The sample is restored. Undo brings back what was here.")
}
