import test_tabs { css, wait }
import ./visits { builds_verdict, open_plain }

with test_tabs

test "a mistake in other builds is found, shown and undone" {
  set_time_limit(3m)
  tab = open_plain()
  expect builds_verdict(tab) == "All 864 builds have a finished manual"

  tab.click("Use a part too soon")
  expect tab.texts(css("#audit")) == ["Checking every build…"]
  expect builds_verdict(tab) == "216 of 864 builds can't be printed"
  expect tab.count(css(".build.failing")) == 216 and tab.texts(css("[role=tab] .badge")) == ["216"]
  expect tab.texts(css(".findings small")) == ["In 216 builds, all with: Six drawers"]
  expect tab.is_enabled("Print manual")

  tab.click("Show me")
  expect tab.texts(css("#model")) == ["WB-MS6-0000"] and tab.is_disabled("Print manual")
  expect tab.value("Title") == "Hang the drawer housing"
  tab.click("Undo")
  wait(1s)
  expect tab.count(css("[role=tab] .badge")) == 0
}

test "a change in the middle of a check starts it again" {
  set_time_limit(3m)
  tab = open_plain()
  tab.click("All builds")
  tab.click("Forget a tag")
  wait(410ms)
  tab.click("Undo")
  expect builds_verdict(tab) == "All 864 builds have a finished manual"
}

test "a square opens the build that its row and column name" {
  set_time_limit(3m)
  tab = open_plain()
  tab.click("All builds")
  wait(1s)

  // This is the sixth row and the seventeenth column.
  tab.click(css(`.build[x="312"][y="94"]`))
  expect tab.texts(css("#model")) == ["WB-MA1-CE00"]
  expect tab.count(css(`.chosen[x="311"][y="93"]`)) == 1
  expect tab.texts(css(".caption b")) == ["WB-MA1-CE00, 14 steps."]
  expect tab.texts(css(`text[x="312"]`)) == ["Sockets"]
    and tab.texts(css(`text[y="103"]`)) == ["One"]
}
