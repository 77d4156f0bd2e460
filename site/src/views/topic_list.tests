import test_tabs { css }
import ./visits { move_up, open_topics }

with test_tabs

test "each topic shows its step in this build, and its tags" {
  set_time_limit(2m)
  tab = open_topics()
  expect tab.texts(css(".position")).join(" ") == "1 2 3 – 4 5 – 6 – – 7 – – – – – – – – – 8"
  expect tab.texts(css(".tags"))
    .has("Swivel casters or Retractable casters + Sockets only or Sockets with lamp")
}

test "a topic that's moved to the top still waits its turn, and the move is saved" {
  set_time_limit(2m)
  tab = open_topics()
  move_up(tab, 8, 7)
  expect tab.texts(css(".topic .title"))[0] == "Screw in the feet"
  tab.reload()
  expect tab.texts(css(".step h4"))[..4]
    == ["1 Unpack and count", "2 Mount the leg frames", "3 Screw in the feet", "4 Join the frames"]
  expect tab.texts(css(".parts li"))[2] == "3 leveling foot ×4"
}

test "a move is undone and redone, by button or by key" {
  set_time_limit(2m)
  tab = open_topics()
  expect tab.is_disabled("Undo")
  move_up(tab, 8, 2)
  tab.click("Undo")
  expect tab.texts(css("#step-5 h4")) == ["5 Square and tighten"]
  tab.click("Redo")
  expect tab.texts(css("#step-5 h4")) == ["5 Screw in the feet"]
  tab.press("ctrl+z")
  expect tab.texts(css("#step-5 h4")) == ["5 Square and tighten"]
}
