import test_tabs { css }
import ./visits { edit_topic, from_menu, open_plain }

with test_tabs

test "a slip onto Restore the sample loses nothing" {
  set_time_limit(2m)
  tab = open_plain()
  edit_topic(tab, "legs")
  tab.type("Title", "Legs")
  from_menu(tab, "Restore the sample")
  tab.press("escape")
  tab.reload()
  expect tab.texts(css("#step-2 h4")) == ["2 Legs"]
}

test "an open question isn't printed over the manual" {
  set_time_limit(2m)
  tab = open_plain()
  edit_topic(tab, "legs")
  tab.type("Title", "Legs")
  from_menu(tab, "Restore the sample")
  expect tab.is_visible(css("dialog"))
  tab.set_printing(true)
  expect not tab.is_visible(css("dialog"))
}
