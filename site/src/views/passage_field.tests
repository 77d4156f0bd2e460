import test_tabs { css }
import ./visits { edit_topic, open_plain }

test "a bracket is finished from the list, or left alone by Escape" with test_tabs {
  set_time_limit(2m)
  tab = open_plain()
  edit_topic(tab, "square")
  tab.type("Passage 1", "At 90° × 2, see [step join")
  tab.press("enter")
  expect tab.value("Passage 1") == "At 90° × 2, see [step rails]"
  expect tab.texts(css("#step-5 p")) == ["At 90° × 2, see step 3"]

  tab.type("Passage 1", "Use [2 nut")
  expect tab.texts(css("[role=option] code")) == ["[2 m8-nut]", "[2 m6-nut]"]
  tab.press("escape")
  expect tab.count(css("[role=option]")) == 0 and tab.value("Passage 1") == "Use [2 nut"
  expect tab.is_disabled("Print manual")
}
