import test_tabs { css, open_tab }

with test_tabs

test "each fastener is traced to the steps that use it" {
  set_time_limit(2m)
  tab = open_tab("/?model=WB-MT0-C000")
  tab.click("Bag")
  expect tab.texts(css("tbody td")) == [
    "A", "coach screw", "8 in step 2 16 in step 6", "24", "24",
    "B", "M8 × 90 bolt", "8 in step 3 2 in step 4", "10", "10",
    "C", "M8 washer", "8 in step 3 2 in step 4", "10", "10",
    "D", "M8 nut", "8 in step 3 2 in step 4", "10", "10",
  ]
}
