import random
import test_tabs { css }
import ../rules/options { Group }
import ./visits { open_plain }

test "a change of options says which steps came, went and moved, and what it did to the bag"
    with test_tabs {
  tab = open_plain()
  expect tab.texts(css(".changes li")) == []
  tab.click("Adjustable legs")
  expect tab.texts(css(".changes li"))
    == ["+ Set the height", "3 steps renumbered", "+ 4 lock pins"]
  expect tab.texts(css(".shift")) == ["new", "was 6", "was 7", "was 8"]
  tab.click("Timber legs")
  expect tab.is_visible("Changed from WB-MA0-0000")
  expect tab.texts(css(".changes li")) == [
    "− Set the height", "3 steps renumbered", "− 10 M8 × 60 bolts", "+ 10 M8 × 90 bolts",
    "+ 2 coach screws", "− 4 lock pins",
  ]
}

test "Back compares the build with the one that was left" with test_tabs {
  set_time_limit(2m)
  tab = open_plain()
  tab.click("3 Join the frames")
  tab.click("Timber legs")
  tab.back()
  expect tab.texts(css("#model")) == ["WB-MS0-0000"]
  expect tab.texts(css("aside h2")) == ["Changed from WB-MT0-0000"]
}

test "however the build changes, it's compared with the one that was showing" with test_tabs {
  set_time_limit(5m)
  tab = open_plain()
  var rng = random.new(1), shown = "WB-MS0-0000", heading = List<Text>()
  var behind = 0, ahead = 0  // The entries in the browser's history.
  for _ in 0..40 {
    match rng.below(5) {
      0 if behind > 0 => {
        tab.back()
        (behind, ahead) = (behind - 1, ahead + 1)
      }
      1 if ahead > 0 => {
        tab.forward()
        (behind, ahead) = (behind + 1, ahead - 1)
      }
      2 if not tab.address().has('#') => {
        tab.click("1 Unpack and count")
        (behind, ahead) = (behind + 1, 0)
      }
      else => tab.click(Group.legs.choices()[rng.below(3)].label)
    }

    code = tab.texts(css("#model"))[0]
    if code != shown { (heading, shown) = (["Changed from {shown}"], code) }
    expect tab.texts(css("aside h2")) == heading
  }
}
