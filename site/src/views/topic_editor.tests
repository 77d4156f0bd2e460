import json
import test_tabs { BrowserTab, css, open_tab, wait }
import ../rules/library { Library, Topic }
import ../rules/sample
import ./visits { answer, builds_verdict, edit_topic, move_up, open_plain, pick, store_topics }

with test_tabs

test "a new topic becomes a step once it has words, and only in the builds that it's tagged for" {
  set_time_limit(2m)
  tab = open_plain()
  tab.click("Passages")
  expect tab.is_disabled("Add topic")
  tab.type("New topic's title", "Oil the top")
  tab.click("Add topic")
  expect tab.is_visible("No step in this build")
  tab.type("Passage 1", "Oil the [worktop] before [step legs].")
  expect tab.texts(css("#step-9 p")) == ["Oil the worktop 1 before step 2."]
  pick(tab, "Only for", "Timber legs")
  expect tab.count(css(".step")) == 8
  tab.click("Timber legs")
  tab.reload()
  expect tab.texts(css("#step-9 h4")) == ["9 Oil the top"]
}

test "a passage is added, tagged and removed" {
  set_time_limit(2m)
  tab = open_plain()
  edit_topic(tab, "square")
  tab.click("Add a passage")
  expect tab.is_focused("Passage 2")
  tab.type("Passage 2", "Mind the wood.")
  pick(tab, "Tags of passage 2", "Timber legs")
  expect tab.texts(css(".passage small")) == ["In this build", "Not in this build"]
  tab.click("Timber legs")
  tab.click("Remove passage 1")
  expect tab.value("Passage 1") == "Mind the wood."
  expect tab.texts(css("#step-5 p")) == ["Mind the wood."]
}

test "a step moves after a part that it mentions, or a topic that it's told to follow" {
  set_time_limit(2m)
  tab = open_plain()
  edit_topic(tab, "square")
  if each(true, false) {
    tab.type("Passage 1", "Mind the [foot].")
  } else {
    pick(tab, "Comes after", "Screw in the feet")
  }

  expect tab.texts(css(".step h4"))[4..6] == ["5 Screw in the feet", "6 Square and tighten"]
  expect tab.is_visible("Step 6 in this build")
}

test "giving a step a figure renumbers the later figures, and the references to them" {
  set_time_limit(2m)
  tab = open_plain()
  tab.click("Swivel casters")
  expect tab.texts(css("#step-7 a")) == ["figure 5"]
  tab.click("Edit step 5")
  tab.type("Figure", "The bench, upside down")
  expect tab.texts(css("#step-7 a")) == ["figure 6"]
  expect tab.texts(css("#figure-6 figcaption")) == ["Figure 6 Fit the casters"]
}

test "Undo takes back all that was typed in one field, and then a deletion" {
  set_time_limit(2m)
  tab = open_plain()
  edit_topic(tab, "feet")
  tab.click("Delete topic")
  expect tab.has_text(css(".toast"), "Deleted “Screw in the feet”.")
  edit_topic(tab, "legs")
  for title in ["L", "Le", "Legs"] { tab.type("Title", title) }
  tab.click("Undo")
  expect tab.value("Title") == "Mount the leg frames" and tab.count(css(".step")) == 7
  tab.click("Undo")
  expect tab.count(css(".step")) == 8 and tab.is_disabled("Undo")
}

test "deleting a topic keeps the order that ran through it, and one Undo puts it all back" {
  set_time_limit(2m)
  all = Library { topics: sample.topics() }
  housing = Topic { ..all.topic("cabinet") else panic("it's in the sample"), after: ["shelf"] }
  moved = all.with_change(:revise(housing)).with_change(:move("cabinet", "unpack"))
  tab = open_tab("/?model=WB-MS3-0000")
  store_topics(tab, moved.topics)
  edit_topic(tab, "shelf")
  tab.click("Delete topic")
  edit_topic(tab, "cabinet")
  expect tab.has_text(css(".settings"), "Turn the bench over")
  expect tab.texts(css(".step h4"))[6..8] == ["7 Turn the bench over", "8 Hang the drawer housing"]
  tab.click("Undo")
  expect tab.has_text(css(".settings"), "Lay the shelf")
  expect json.try_decode<Library>(tab.stored(:local, "library") else "") == moved
}

test "a step that's deleted and written again goes last, until it's put back" {
  set_time_limit(3m)
  tab = open_tab("/")
  edit_topic(tab, "square")
  passage = tab.value("Passage 1")
  tab.click("Delete topic")
  tab.type("New topic's title", "Square")
  tab.click("Add topic")
  tab.type("Passage 1", passage)
  expect tab.texts(css("#step-17 h4")) == ["17 Square"]
  expect tab.texts(css("#step-3 p")).last() == "Leave them finger tight until step 17."
  expect builds_verdict(tab) == "All 864 builds have a finished manual"

  edit_topic(tab, "turn-over")
  pick(tab, "Comes after", "Square")
  tab.click("All topics")
  move_up(tab, 21, 15)
  expect tab.texts(css("#step-5 h4")) == ["5 Square"]
  expect tab.texts(css("#step-3 p")).last() == "Leave them finger tight until step 5."
}

test "a double click removes one passage, with a notice, and one Undo brings it back" {
  set_time_limit(2m)
  tab = open_tab("/")
  edit_topic(tab, "rails")
  tab.double_click("Remove passage 1")
  expect tab.count(css(".passage")) == 3
  expect tab.value("Passage 1").starts_with("Bolt through the legs with [4 m8-bolt per rail]")
  expect answer(tab) == "Removed passage 1. Undo brings it back."
  tab.click("Undo")
  expect tab.count(css(".passage")) == 4 and tab.is_disabled("Undo")
}

// All that the editor has to remove, of passages, tags and topics to come after.
fn contents(tab: BrowserTab) -> List<Text> {
  tab.texts(css(".editor :is(.multi-select, .passage small)"))
    + List.filled_by(tab.count(css(".passage")), at => tab.value("Passage {at + 1}"))
}

test "a double click on anything that removes does just what one click does" {
  set_time_limit(4m)
  tab = open_plain()
  controls = List.filled_by(5, at => "Remove passage {at + 1}")
    + ["Remove: Turn the bench over", "Remove: One drawer", "Remove: Sockets only", "Delete topic"]
  edit_topic(tab, "final-check")
  whole = contents(tab)
  for control in controls {
    var outcomes = List<List<Text>>()
    for is_double in [false, true] {
      wait(1s)
      if is_double { tab.double_click(control) } else { tab.click(control) }
      outcomes.push(contents(tab))
      wait(10s)
      tab.click("Undo")
      edit_topic(tab, "final-check")
      expect (control, contents(tab), tab.is_disabled("Undo")) == (control, whole, true)
    }

    expect outcomes[0] != whole and outcomes[1] == outcomes[0]
  }
}

test "two separate clicks or keys remove two passages, each with its notice" {
  set_time_limit(2m)
  tab = open_plain()
  edit_topic(tab, "rails")
  is_by_key = each(false, true)
  for _ in 0..2 {
    if is_by_key {
      tab.press_in("Remove passage 1", "enter")
    } else {
      tab.click("Remove passage 1")
    }
  }

  expect tab.count(css(".passage")) == 2
  expect tab.count(css(".toast", showing: "Undo brings it back.")) == 2
}
