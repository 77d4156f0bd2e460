// Passes the library between writers as a file.
import browser
import json
import widgets/dialog
import widgets/toasts
import ../rules/library { Library }
import ../rules/sample
import ./source

pub fn download() {
  Files.download(File([json.pretty(json.encode(source.current))], "workbench-passages.json"))
}

pub fn download_unreadable() {
  text = source.saved_text() else return
  Files.download(File([text], "workbench-passages-unreadable.json"))
}

pub action open_file(file: File) {
  queue if running

  text = await Files.read_text(file) else ""
  opened = json.decode_strict<Library>(text) catch error {
    toasts.show("That isn't a file of passages, so nothing has changed ({error}).", kind: :error)
    return
  }

  if opened.unknown_predecessor() is some(name) {
    toasts.show(
      "A topic comes after “{name}”, which isn't in the file, so nothing has changed.",
      kind: :error,
    )
    return
  }

  source.make(:replace_all(opened))
  toasts.show(
    "Opened {opened.topics.size.with_noun("topic", "topics")}. Undo brings back what was here."
  )
}

pub action restore_sample() {
  skip if running

  is_wanted = await dialog.confirm(
    "Restore the sample?",
    detail: "It takes the place of all the topics that are here. To keep those, download them first.",
    accept: "Restore",
    is_destructive: true,
  )
  if not is_wanted { return }
  source.make(:replace_all(Library { topics: sample.topics() }))
  toasts.show("The sample is restored. Undo brings back what was here.")
}
