import test_tabs { css, open_tab }
import ./visits { edit_topic, open_plain }

with test_tabs

test "the plainest bench's steps, figures, parts and bag" {
  set_time_limit(2m)
  tab = open_plain()
  steps: List<Text> = [
    "1 Unpack and count", "2 Mount the leg frames", "3 Join the frames", "4 Tie the legs together",
    "5 Square and tighten", "6 Screw in the feet", "7 Turn the bench over", "8 Check your bench",
  ]
  expect tab.texts(css(".contents a")) == steps and tab.texts(css(".step h4")) == steps
  expect tab.texts(css("figcaption")) == [
    "Figure 1 Exploded view", "Figure 2 Mount the leg frames", "Figure 3 Join the frames",
    "Figure 4 Tie the legs together", "Figure 5 Screw in the feet", "Figure 6 Turn the bench over",
    "Figure 7 Check your bench",
  ]
  expect tab.texts(css(".parts li")) == [
    "1 worktop ×1",
    "2 steel leg frame ×2",
    "3 top rail ×2",
    "4 stretcher ×1",
    "5 leveling foot ×4",
  ]
  expect tab.texts(css(".bag li"))
    == ["A 6 coach screws", "B 10 M8 × 60 bolts", "C 10 M8 washers", "D 10 M8 nuts"]
  expect tab.is_visible("36 fasteners, actual size when printed at 100%")
}

test "an option renumbers the steps, references, callouts and fasteners together" {
  set_time_limit(2m)
  tab = open_plain()
  expect tab.texts(css("#step-4 p")) == [
    "Hold the stretcher 4 between the back legs.",
    "Secure the ends with 2 M8 × 60 bolts B, 2 M8 washers C and 2 M8 nuts D.",
  ]
  expect tab.texts(css("#step-1 a")) == ["figure 1", "step 7"]

  for option in ["200 cm wide", "Lower shelf", "Timber legs"] { tab.click(option) }
  expect tab.texts(css("#step-5 p")) == [
    "Hold the stretchers 5 between the legs, front and back. They carry the shelf in step 9.",
    "Secure the ends with 4 M8 × 90 bolts B (2 per stretcher), 4 M8 washers C (2 per stretcher) and 4 M8 nuts D (2 per stretcher).",
  ]
  expect tab.texts(css("#step-5 .balloon")) == ["5"]
  expect tab.texts(css("#step-1 a")) == ["figure 1", "step 8"]
  expect tab.attribute(css("#step-5 a"), "href") == "#step-9"
  expect tab.texts(css("#step-9 h4")) == ["9 Lay the shelf"]
}

test "a figure shows what's been fitted, and colors what's new" {
  set_time_limit(2m)
  tab = open_plain()
  expect tab.count(css("#figure-3 .solid.fitted[data-part=worktop]")) == 1
  expect tab.count(css("#figure-3 .solid:not(.fitted)")) == 2
  expect tab.count(css("#figure-3 .solid[data-part=stretcher]")) == 0
  expect tab.count(css("#figure-4 .solid[data-part=stretcher]")) == 1
}

test "a part that its own figure hides is outlined and called out, on screen and on paper" {
  set_time_limit(2m)
  tab = open_tab("/")
  expect tab.count(css(".outline")) == 0
  edit_topic(tab, "power")
  tab.type("Figure", "The bench, upside down")
  expect tab.is_enabled("Print manual")
  tab.set_printing(each(false, true))
  expect tab.texts(css("#figure-13 figcaption")) == ["Figure 13 Mount the power strip"]
  expect tab.texts(css("#figure-13 .balloon")) == ["13"]
  expect tab.is_visible(css("#figure-13 .outline[data-part=power_strip][stroke-dasharray]"))

  // It's the only outline, and no solid is painted over it.
  expect tab.count(css(".outline")) == 1 and tab.count(css(".outline ~ .solid")) == 0
}

test "every link in the fullest manual leads to the step or figure that it names" {
  set_time_limit(2m)
  tab = open_tab("/?model=WB-LA6-RLSP")
  links = tab.texts(css(".step a"))
  expect links.has("figure 16") and links.has("step 20")
  for link in Set.of(links) {
    id = link.replace(" ", "-")
    expect tab.count(css(".step a[href='#{id}']")) == links.count(it => it == link)
    expect tab.count(css("#{id}")) == 1
  }

  expect tab.texts(css(".contents a[href='#step-7']")) == tab.texts(css("#step-7 h4"))
}

test "a 60 mm bolt is printed 60 mm long" {
  set_time_limit(2m)
  tab = open_plain()
  tab.set_printing(true)
  millimeters = tab.bounding_box(css(".bag rect")).width * 25.4 / 96.0
  expect (millimeters - 60.0).abs() < 0.5
}
