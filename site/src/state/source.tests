import json
import test_tabs { css }
import ../views/visits { edit_topic, move_up, open_plain, open_topics, store_text }

with test_tabs

test "two tabs keep each other's changes, and neither can undo the other's" {
  set_time_limit(2m)
  (first, second) = (open_topics(), open_topics())
  move_up(first, 8, 2)
  move_up(second, 2, 1)
  titles = first.texts(css(".topic .title"))
  expect titles[0] == "Mount the leg frames" and titles[5] == "Screw in the feet"
  expect first.is_disabled("Undo") and not second.is_disabled("Undo")
}

test "an edit that can't be saved still shows, and the writer is told" {
  set_time_limit(2m)
  tab = open_plain()
  edit_topic(tab, "legs")
  tab.set_storage_full(true)
  tab.type("Title", "Legs")
  expect tab.texts(css("#step-2 h4")) == ["2 Legs"]
  expect tab.has_text(css("body"), "save")
}

test "a saved library that can't be read is reported" {
  set_time_limit(2m)
  tab = open_topics()
  store_text(tab, "not JSON")
  expect tab.has_text(css(".alert"), "couldn't be read")
}

test "a saved library that can't be read can still be downloaded" {
  set_time_limit(2m)
  tab = open_topics()
  text = `{"topics": [{"name": "a", "title": "A month's work", "tags": ["oak"], "passages": []}]}`
  store_text(tab, text)
  tab.reload()
  tab.click("Download what was saved")
  expect tab.downloads()[0].body == text.bytes
}

test "wherever a saved library is damaged, what's left of it can be downloaded whole" {
  set_time_limit(3m)
  tab = open_topics()
  whole = json.encode(Library { topics: sample.topics() })
  for at in 1..whole.size by whole.size / 5 {
    tab.reload()  // Chromium lets a page start only ten downloads in a burst.
    damaged: List<Text> = [whole[..at], whole[at..], "{whole[..at]}\"{whole[at..]}"]
    for text in damaged {
      store_text(tab, text)
      tab.click("Download what was saved")
      expect tab.downloads().last() is some(file) and file.body == text.bytes
    }
  }
}
