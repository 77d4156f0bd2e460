// Issues the passages as the next edition, and hands out what there is to reprint.
import browser
import locale
import time
import widgets/dialog
import widgets/toasts
import ../editions/reprints
import ./archive
import ./recovery

pub var note = ""

pub fn write_note(text: Str) { @note = text }

pub action issue() {
  skip if running

  is_wanted = await dialog.confirm(
    "Issue the passages as the next edition?",
    detail: "Each manual that differs gets a new revision. An edition can't be changed or taken back.",
    accept: "Issue",
  )
  if not is_wanted { return }
  now = Clock.now()
  today = locale.local_date(now) else time.date(now)

  // Passages are issued only once a crash can't take them back.
  passages = await recovery.safe_passages()
    else return refuse("this browser couldn't save the passages, and its storage may be full")
  match await archive.add(:issue(today, @note.trim(), passages)) {
    :added(_, number) => {
      @note = ""
      toasts.show("Issued edition {number}.", kind: :success)
    }
    :refused(refusal) => refuse(refusal.why())
    :failed(why) => refuse(why)
  }
}

pub fn download_reprint_list(edition: Int) {
  Files.download(File([reprints.list(archive.current, edition)], "edition-{edition}-reprints.csv"))
}

fn refuse(reason: Str) {
  toasts.show("No edition was issued, since {reason}.", kind: :error, duration: 10s)
}
