import json
import random
import test_tabs { BrowserTab, css, open_tab, wait }
import ../rules/helpers { reworded }
import ../views/visits { edit_topic, issue, open_file, open_plain, reword, stamp, store_text }

with test_tabs

// All that's in the browser's local storage.
type Stored = Map<Text, Text>

fn stored_in(tab: BrowserTab) -> Stored {
  Map.of(tab.stored_keys(:local), key => (key, tab.stored(:local, key) else panic("it's listed")))
}

// A browser that's killed keeps its files, but its local storage goes back to some earlier time.
fn roll_back(tab: BrowserTab, stored: Stored) {
  for key in tab.stored_keys(:local) { tab.store(:local, key, none, is_heard: false) }
  for key, text in stored { tab.store(:local, key, text, is_heard: false) }
}

fn crash(tab: BrowserTab, back_to: Stored) {
  roll_back(tab, back_to)
  tab.reload()
  wait(1s)
}

fn manual(tab: BrowserTab) -> List<Text> { tab.texts(css(".step .words")) }

fn saying(words: Str) -> Text {
  json.encode(Library { topics: reworded([("square", "Nudge", words)]) })
}

// Each way that the passages can change.
type Edit = typing | undo | redo | deleting | opening | restoring | in_another_tab

fn carry_out(tab: BrowserTab, kind: Edit) {
  if kind != :typing {
    edit_topic(tab, "square")
    tab.type("Title", "Before {kind.name}")
    wait(2s)
  }

  match kind {
    :typing => reword(tab, "turn-over", "First", "Now")
    :undo => tab.click("Undo")
    :redo => for control in ["Undo", "Redo"] { tab.click(control) }
    :deleting => {
      edit_topic(tab, "casters")
      tab.click("Delete topic")
    }
    :opening => open_file(tab, saying("Push"))
    :restoring => for control in ["File", "Restore the sample", "Restore"] { tab.click(control) }
    :in_another_tab => {
      other = open_plain()
      reword(other, "square", "the frame", "it")
      wait(2s)
      other.close()
    }
  }
}

test "a crash takes back no change that's two seconds old, however far back local storage goes" {
  set_time_limit(5m)
  tab = open_tab("/?model=WB-MS0-C000")
  var rng = random.new(1), on_disk = stored_in(tab)
  for kind in [Edit.typing, :undo, :redo, :in_another_tab, :deleting, :opening, :restoring] {
    before = stored_in(tab)
    carry_out(tab, kind)
    wait(2s)
    shown = manual(tab)
    if rng.below(2) == 0 { on_disk = before }
    crash(tab, on_disk)
    expect (kind, manual(tab)) == (kind, shown)
  }
}

test "a crash takes back nothing that's been issued, even if there was no room for it at first" {
  set_time_limit(3m)
  tab = open_plain()
  tab.set_storage_full(each(false, true))
  reword(tab, "square", "Nudge", "Push")
  tab.set_storage_full(false)
  expect issue(tab).contains("Issued edition 1.")
  crash(tab, Map())
  expect tab.has_text(css("#step-5"), "Push") and stamp(tab) == "Revision 1, 2027-03-01"
}

test "passages that an older page saved are opened, and then outlast a crash too" {
  set_time_limit(3m)
  tab = open_plain()

  // The older page may still be running in another tab, after this one has saved.
  if each(false, true) { reword(tab, "square", "Nudge", "Push") }
  store_text(tab, saying("Tap"), is_heard: false)
  tab.reload()
  wait(2s)
  expect tab.has_text(css("#step-5"), "Tap the frame")
  crash(tab, Map())
  expect tab.has_text(css("#step-5"), "Tap the frame")
}

test "a damaged spare copy is passed over, and the next one takes its place" {
  set_time_limit(3m)
  tab = open_tab("/")
  reword(tab, "runners", "at the back", "at the rear")
  wait(2s)
  tab.store_file("spare", "damaged".bytes)
  tab.reload()
  wait(1s)
  expect tab.has_text(css("#step-10"), "at the rear") and tab.count(css(".alert, .toast")) == 0
  on_disk = stored_in(tab)
  edit_topic(tab, "runners")
  tab.type("Title", "Runners")
  wait(2s)
  crash(tab, on_disk)
  expect tab.texts(css("#step-10 h4")) == ["10 Runners"]
  expect tab.has_text(css("#step-10"), "at the rear")
}

test "the writer is warned for as long as the passages can't be put on disk" {
  set_time_limit(2m)
  tab = open_plain()
  tab.set_storage_full(true)
  reword(tab, "square", "Nudge", "Push")
  expect tab.has_text(css("body"), "save") and issue(tab).contains("couldn't save the passages")
  expect tab.count(css(".alert", showing: "a crash could take back")) == 1
  tab.set_storage_full(false)
  reword(tab, "square", "Push", "Tap")
  wait(1s)
  expect tab.count(css(".alert")) == 0
}

test "two tabs that take turns, and open together after a crash, keep both their changes" {
  set_time_limit(3m)
  (first, second) = (open_plain(), open_plain())
  reword(first, "square", "Nudge", "Push")
  on_disk = stored_in(first)
  reword(second, "square", "the frame", "it")
  reword(first, "square", "until", "till")
  wait(2s)
  second.close()
  roll_back(first, on_disk)
  first.reload()
  third = open_plain()
  wait(1s)
  expect [first, third].all(tab => tab.has_text(css("#step-5"), "Push it till"))
}

test "an edit that couldn't be saved doesn't come back over another tab's" {
  set_time_limit(3m)
  (first, second) = (open_plain(), open_plain())
  first.set_storage_full(true)
  reword(first, "square", "Nudge", "Push")
  first.set_storage_full(false)
  reword(second, "square", "Nudge", "Tap")
  reword(first, "square", "the frame", "it")
  wait(2s)
  second.reload()
  wait(1s)
  expect second.has_text(css("#step-5"), "Tap the frame")
}
