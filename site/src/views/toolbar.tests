import json
import test_tabs { css }
import ../rules/library { Library, Passage, Topic }
import ./visits { download_from, edit_topic, from_menu, open_file, open_plain, problems }

with test_tabs

test "downloaded passages can be opened again, after the sample has been restored" {
  set_time_limit(2m)
  tab = open_plain()
  edit_topic(tab, "legs")
  tab.type("Title", "Legs")
  file = download_from(tab)
  from_menu(tab, "Restore the sample")
  tab.click("Restore")
  expect tab.texts(css("#step-2 h4")) == ["2 Mount the leg frames"]
  open_file(tab, file)
  expect tab.texts(css("#step-2 h4")) == ["2 Legs"]
}

test "a slip onto Restore the sample loses nothing" {
  set_time_limit(2m)
  tab = open_plain()
  edit_topic(tab, "legs")
  tab.type("Title", "Legs")
  from_menu(tab, "Restore the sample")
  tab.press("escape")
  tab.reload()
  expect tab.texts(css("#step-2 h4")) == ["2 Legs"]
}

test "an open question isn't printed over the manual" {
  set_time_limit(2m)
  tab = open_plain()
  edit_topic(tab, "legs")
  tab.type("Title", "Legs")
  from_menu(tab, "Restore the sample")
  expect tab.is_visible(css("dialog"))
  tab.set_printing(true)
  expect not tab.is_visible(css("dialog"))
}

test "some other file changes nothing" {
  set_time_limit(2m)
  tab = open_plain()
  open_file(tab, `{"name": "a sofa"}`)
  expect tab.has_text(css(".toast"), "nothing has changed")
  expect tab.count(css(".step")) == 8 and tab.is_disabled("Undo")
}

test "a file with a misspelled field, or a misspelled topic to come after, changes nothing" {
  set_time_limit(2m)
  (rest, misspelling) = each(
    (`"passages": [{"txt": "Unplug it first."}]`, "txt"),
    (`"passages": [], "after": ["castors"]`, "castors"),
  )
  tab = open_plain()
  open_file(tab, `{"topics": [{"name": "a", "title": "A", ` + rest + `}]}`)
  expect tab.has_text(css(".toast"), "nothing has changed")
    and tab.has_text(css(".toast"), misspelling)
  expect tab.count(css(".step")) == 8
}

test "whichever word of a file is misspelled, other than its prose, the file is refused" {
  set_time_limit(3m)
  first = Topic {
    name: "a",
    title: "Prose",
    tags: [:wide],
    after: ["b"],
    passages: [Passage { tags: [:shelf], text: "Prose" }],
  }

  file = json.encode(Library { topics: [first, Topic { ..first, name: "b", after: ["a"] }] })
  tab = open_plain()
  pieces: List<Text> = file.split('"').list().map(it => "{it}")
  for at in 1..pieces.size by 2 {
    if pieces[at] == "Prose" { continue }
    var spoiled = copy pieces
    spoiled[at] += "x"
    open_file(tab, spoiled.join(`"`))
    expect (spoiled[at], tab.is_disabled("Undo")) is (_, true)
  }

  open_file(tab, file)
  expect tab.is_enabled("Undo")
}

test "an empty library gives a draft, and can be undone" {
  set_time_limit(2m)
  tab = open_plain()
  open_file(tab, `{"topics": []}`)
  expect tab.is_visible("No topic has anything to say about this build.")
  expect problems(tab)[0] == "No step fits the worktop."
  expect tab.is_disabled("Print manual")
  tab.click("Undo")
  expect tab.is_enabled("Print manual")
}
