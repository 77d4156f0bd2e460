import test_tabs { css, open_tab }

with test_tabs

test "choosing an option redraws the bench and renumbers its callouts" {
  set_time_limit(2m)
  tab = open_tab("/")
  expect tab.texts(css("#figure-1 .balloon[data-part=stretcher]")) == ["4"]
  expect tab.count(css("#figure-1 .solid[data-part=bearer]")) == 0
  tab.click("200 cm wide")
  expect tab.texts(css("#figure-1 .balloon[data-part=stretcher]")) == ["5"]
  expect tab.count(css("#figure-1 .solid[data-part=bearer]")) == 1
}

test "the address has the build, and a wrong one gives the showroom's" {
  set_time_limit(2m)
  tab = open_tab("/?model=WB-LT0-0000")
  expect tab.is_checked("Timber legs")
  tab.click("Six drawers")
  tab.reload()
  expect tab.texts(css("#model")) == ["WB-LT6-0000"]
  tab.visit("/?model=sofa")
  expect tab.texts(css("#model")) == ["WB-MS3-CLSP"]
}

test "every tab fits a phone" {
  set_time_limit(3m)
  tab = open_tab("/?model=WB-MT0-0000")
  tab.resize(375, 800)
  for control in ["Drawing", "Passages", "Join the frames", "Bag", "All builds"] {
    tab.click(control)
    expect not tab.overflows_horizontally(css("html"))
  }
}

test "random use never breaks the page" {
  set_time_limit(5m)
  open_tab("/?model=WB-MS0-0000").run_random_steps(40)
}
