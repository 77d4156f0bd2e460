// What page tests do to the page, and read from it.
import json
import test_tabs { BrowserTab, becomes_true, css, open_tab, role, wait }
import ../rules/library { Library, Topic }

// The plainest bench: narrow, on steel legs, with nothing added. Its manual has eight steps.
pub fn open_plain() -> BrowserTab { open_tab("/?model=WB-MS0-0000") }

pub fn open_topics() -> BrowserTab {
  tab = open_plain()
  tab.click("Passages")
  tab
}

// Saves any text as the passages, as another tab would. This tab misses it unless `is_heard`.
pub fn store_text(tab: BrowserTab, text: Str, is_heard: Bool = true) {
  tab.store(:local, "library", text, is_heard: is_heard)
}

pub fn store_topics(tab: BrowserTab, topics: List<Topic>, is_heard: Bool = true) {
  store_text(tab, json.encode(Library { topics }), is_heard: is_heard)
}

pub fn edit_topic(tab: BrowserTab, name: Str) {
  tab.click("Passages")
  if tab.is_visible("All topics") { tab.click("All topics") }
  tab.click(css("#open-{name}"))
}

pub fn pick(tab: BrowserTab, field: Str, option: Str) {
  tab.type(field, option)
  tab.click(role(:option, option))
  tab.press("escape")
}

// Moves a row of the list of topics, by the keyboard.
pub fn move_up(tab: BrowserTab, row: Int, places: Int) {
  tab.focus(css(".topics > li:nth-child({row}) > button"))
  tab.press("space")
  for _ in 0..places { tab.press("up") }
  tab.press("space")
}

pub fn from_menu(tab: BrowserTab, item: Str) {
  tab.click("File")
  tab.click(item)
}

pub fn open_file(tab: BrowserTab, contents: [u8]) {
  tab.add_file("passages.json", "application/json", contents)
  from_menu(tab, "Open passages…")
  tab.drop_files(css(".drop-zone"), ["passages.json"])
}

// Opens a file, and gives the page's answer.
pub fn opening(tab: BrowserTab, file: Str) -> Text {
  open_file(tab, file)
  answer(tab)
}

pub fn download_from(tab: BrowserTab) -> Text {
  from_menu(tab, "Download the passages")
  wait(1s)
  (tab.downloads().last() else panic("nothing was downloaded")).text()
}

// Changes some words of a topic's first passage, in one keystroke.
pub fn reword(tab: BrowserTab, name: Str, from: Str, to: Str) {
  edit_topic(tab, name)
  text = tab.value("Passage 1").replace(from, to)
  tab.press_in("Passage 1", "ctrl+a")
  tab.paste("Passage 1", text)
}

// What the manual says of its revision, on its cover and last line alike.
pub fn stamp(tab: BrowserTab) -> Text {
  cover = tab.texts(css(".sheet header .stamp"))
  expect tab.texts(css(".sheet footer .stamp")) == cover
  cover.join("")
}

pub fn step_text(tab: BrowserTab, step: Int) -> Text { tab.texts(css("#step-{step} p")).join(" ") }

pub fn verdict(tab: BrowserTab) -> Text { tab.texts(css(".verdict p")).join("") }

pub fn problems(tab: BrowserTab) -> List<Text> { tab.texts(css(".problems p")) }

// Shows one of the workspace's tabs, and reads its heading once it has been through every build.
fn heading(tab: BrowserTab, label: Str, id: Str) -> Text {
  tab.click(label)
  wait(1s)
  tab.texts(css("#{id}")).join("")
}

pub fn builds_verdict(tab: BrowserTab) -> Text { heading(tab, "All builds", "audit") }

pub fn differences(tab: BrowserTab) -> Text { heading(tab, "Editions", "differences") }

pub fn named_steps(tab: BrowserTab) -> List<Text> { tab.texts(css(".step-changes li")) }

pub fn edition_rows(tab: BrowserTab) -> List<Text> {
  tab.click("Editions")
  tab.texts(css("tbody tr"))
}

// Waits for a toast, reads it and dismisses it.
pub fn answer(tab: BrowserTab) -> Text {
  expect becomes_true(10s, () => tab.count(css(".toast")) > 0)
  words = tab.texts(css(".toast")).join("").replace(" ×", "")
  tab.click(css(".toast button"))
  wait(1s)
  words
}

pub fn ask_to_issue(tab: BrowserTab, note: Str = "") {
  tab.click("Editions")
  if not note.is_empty() { tab.type("Note for the next edition", note) }
  tab.click("Issue edition")
}

// Says yes to the question, and gives the page's answer.
pub fn issue(tab: BrowserTab, note: Str = "") -> Text {
  ask_to_issue(tab, note: note)
  tab.click("Issue")
  answer(tab)
}

// The sample is edition 1, on 2027-03-01.
pub fn open_issued() -> BrowserTab {
  tab = open_tab("/")
  expect issue(tab, note: "First printing") == "Issued edition 1."
  tab
}

// Edition 2, a day after the first, says "at the rear" in the runners' step.
pub fn open_reissued() -> BrowserTab {
  tab = open_issued()
  reword(tab, "runners", "at the back", "at the rear")
  wait(24h)
  expect issue(tab, note: "Rear") == "Issued edition 2."
  tab
}
