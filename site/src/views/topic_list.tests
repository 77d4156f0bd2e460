import json
import test_tabs { BrowserTab, css }
import ../rules/library { Library }
import ../rules/sample
import ./visits { move_up, open_plain, store_text }

with test_tabs

fn open_topics() -> BrowserTab {
  tab = open_plain()
  tab.click("Passages")
  tab
}

test "each topic shows its step in this build, and its tags" {
  set_time_limit(2m)
  tab = open_topics()
  expect tab.texts(css(".position")).join(" ") == "1 2 3 – 4 5 – 6 – – 7 – – – – – – – – – 8"
  expect tab.texts(css(".tags"))
    .has("Swivel casters or Retractable casters + Sockets only or Sockets with lamp")
}

test "a topic that's moved to the top still waits its turn, and the move is saved" {
  set_time_limit(2m)
  tab = open_topics()
  move_up(tab, 8, 7)
  expect tab.texts(css(".topic .title"))[0] == "Screw in the feet"
  tab.reload()
  expect tab.texts(css(".step h4"))[..4]
    == ["1 Unpack and count", "2 Mount the leg frames", "3 Screw in the feet", "4 Join the frames"]
  expect tab.texts(css(".parts li"))[2] == "3 leveling foot ×4"
}

test "a move is undone and redone, by button or by key" {
  set_time_limit(2m)
  tab = open_topics()
  expect tab.is_disabled("Undo")
  move_up(tab, 8, 2)
  tab.click("Undo")
  expect tab.texts(css("#step-5 h4")) == ["5 Square and tighten"]
  tab.click("Redo")
  expect tab.texts(css("#step-5 h4")) == ["5 Screw in the feet"]
  tab.press("ctrl+z")
  expect tab.texts(css("#step-5 h4")) == ["5 Square and tighten"]
}

test "two tabs keep each other's changes, and neither can undo the other's" {
  set_time_limit(2m)
  (first, second) = (open_topics(), open_topics())
  move_up(first, 8, 2)
  move_up(second, 2, 1)
  titles = first.texts(css(".topic .title"))
  expect titles[0] == "Mount the leg frames" and titles[5] == "Screw in the feet"
  expect first.is_disabled("Undo") and not second.is_disabled("Undo")
}

test "a saved library that can't be read is reported" {
  set_time_limit(2m)
  tab = open_topics()
  store_text(tab, "not JSON")
  expect tab.has_text(css(".alert"), "couldn't be read")
}

test "a saved library that can't be read can still be downloaded" {
  set_time_limit(2m)
  tab = open_topics()
  saved = `{"topics": [{"name": "a", "title": "A month's work", "tags": ["oak"], "passages": []}]}`
  store_text(tab, saved)
  tab.reload()
  tab.click("Download what was saved")
  expect tab.downloads()[0].body == saved.bytes
}

test "wherever a saved library is damaged, what's left of it can be downloaded whole" {
  set_time_limit(3m)
  tab = open_topics()
  whole = json.encode(Library { topics: sample.topics() })
  for at in 1..whole.size by whole.size / 5 {
    tab.reload()  // Chromium lets a page start only ten downloads in a burst.
    damaged: List<Text> = [whole[..at], whole[at..], "{whole[..at]}\"{whole[at..]}"]
    for saved in damaged {
      store_text(tab, saved)
      tab.click("Download what was saved")
      expect tab.downloads().last() is some(file) and file.body == saved.bytes
    }
  }
}
