import test_tabs { css, open_tab, wait }
import ./visits { edit_topic, open_plain }

with test_tabs

test "the key has each balloon's part, and the step that fits it" {
  set_time_limit(2m)
  tab = open_tab("/?model=WB-MA0-C000")
  expect tab.texts(css(".legend li")) == [
    "1 worktop step 1", "2 sleeved leg frames step 2", "3 top rails step 3", "4 stretcher step 4",
    "5 inner legs step 6", "6 braked casters step 7", "7 plain casters step 7",
  ]
  expect tab.texts(css(".board .balloon[data-part=inner_leg]")) == ["5"]
}

test "pointing at a part in the key or the drawing lights it in both" {
  set_time_limit(2m)
  tab = open_tab("/")
  tab.hover(each(css(".legend li:nth-child(3)"), css(".board .balloon[data-part=rail]")))
  expect tab.texts(css(".legend .lit")) == ["3 top rails step 3"]
  expect tab.count(css(".solid.lit")) == 2 and tab.count(css(".solid.lit[data-part=rail]")) == 2
}

test "the keyboard lights a part from the key" {
  set_time_limit(2m)
  tab = open_plain()
  tab.focus(css(".legend li:nth-child(3) a"))
  expect tab.count(css(".solid.lit[data-part=rail]")) == 2
  tab.focus("How far apart")
  expect tab.count(css(".lit")) == 0
}

test "Tab lights each part that the pointer does, even one that no step fits" {
  set_time_limit(3m)
  tab = open_plain()
  edit_topic(tab, "feet")
  tab.type("Passage 1", "Skip the feet.")
  tab.click("Drawing")
  tab.focus("How far apart")
  for row in tab.texts(css(".legend li")) {
    tab.press("tab")
    expect tab.texts(css(".legend .lit")) == [row]
    expect tab.texts(css(".balloon.lit")) == [row.cut(' ').0]
  }
}

test "the bench goes together and comes apart, and the slider takes over from the button" {
  set_time_limit(2m)
  tab = open_plain()
  tab.click("Assemble")
  wait(1s)
  expect tab.value("How far apart") == "0" and tab.count(css(".board .balloon")) == 0
  tab.click("Explode")
  wait(200ms)
  tab.type("How far apart", "40")
  wait(1s)
  expect tab.value("How far apart") == "40"
  tab.click("Explode")
  wait(1s)
  expect tab.count(css(".board .balloon")) == 5
}
