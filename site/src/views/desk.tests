import test_tabs { BrowserTab, css, open_tab }
import ./visits {
  builds_verdict, edit_topic, open_plain, pick, problems, reword, step_text, verdict,
}

with test_tabs

// Opens the plainest bench, with step 5 rewritten.
fn with_step_five(text: Str) -> BrowserTab {
  tab = open_plain()
  edit_topic(tab, "square")
  tab.type("Passage 1", text)
  tab
}

test "a reference to a vanished step is marked, and stops the printing until the step is back" {
  set_time_limit(2m)
  tab = with_step_five("As in [step casters].")
  expect problems(tab) == [
    "“Square and tighten” refers to the step “Fit the casters”, which has vanished from the build.",
  ]
  expect tab.texts(css("mark")) == ["step ??"] and tab.is_disabled("Print manual")
  tab.click("Swivel casters")
  expect problems(tab) == [] and tab.is_enabled("Print manual")
  expect tab.texts(css("#step-5 p")) == ["As in step 6."]
}

test "deleting a topic shows what depended on it, and a problem leads to its topic" {
  set_time_limit(2m)
  tab = open_plain()
  edit_topic(tab, "turn-over")
  tab.click("Delete topic")
  expect problems(tab) == ["“Unpack and count” refers to “turn-over”, but no topic has that name."]
  tab.click("Open topic")
  expect tab.value("Title") == "Unpack and count"
}

test "a fastener that isn't in the bag is reported, and shows in the tally" {
  set_time_limit(2m)
  tab = with_step_five("Add [3 lock-pin].")
  expect problems(tab) == [
    "“Square and tighten” takes 3 lock pins, and its parts have none.",
    "The steps use more lock pins than the bag holds. 3 used, 0 packed.",
  ]
  tab.click("See tally")
  expect tab.texts(css("tr:has(.danger) td")) == ["?", "lock pin", "3 in step 5", "3", "0"]
}

test "fasteners that are left over are reported" {
  set_time_limit(2m)
  tab = open_plain()
  edit_topic(tab, "legs")
  tab.type("Passage 1", "[fit steel-frame] [5 coach-screw]")
  expect problems(tab) == ["The steps leave coach screws in the bag. 5 used, 6 packed."]
}

test "a step that takes another part's screws makes a draft, here and in All builds" {
  set_time_limit(3m)
  tab = open_tab("/")
  edit_topic(tab, "shelf")
  tab.type("Passage 1", tab.value("Passage 1").replace("[6 wood-screw]", "[2 wood-screw]"))
  edit_topic(tab, "power")
  tab.type("Passage 1", tab.value("Passage 1").replace("[2 wood-screw]", "[6 wood-screw]"))
  complaint = "“Mount the power strip” takes 6 wood screws, and its parts have 2."
  expect problems(tab) == [complaint] and tab.is_disabled("Print manual")
  expect builds_verdict(tab) == "720 of 864 builds can't be printed"
  expect tab.texts(css(".findings p")).has(complaint)
}

test "a part that one step fits twice is marked in both places" {
  set_time_limit(2m)
  tab = open_plain()
  edit_topic(tab, "feet")
  tab.type("Passage 1", "Add the [fit foot]. Add the [fit foot].")
  expect problems(tab) == [
    "“Screw in the feet” fits the leveling foot twice. Check its tags, or write [foot] the second time.",
  ]
  expect tab.texts(css("mark")) == ["leveling feet 5", "leveling feet 5"]
}

test "a figure with nothing in it is explained" {
  set_time_limit(2m)
  tab = open_plain()
  edit_topic(tab, "unpack")
  tab.type("Figure", "The bench, upright")
  expect problems(tab) == []
  tab.type("Passage 1", "Count the bag.")
  expect problems(tab)[0]
    == "“Unpack and count” has a blank figure, since no part is fitted yet. Choose “No figure”."
}

test "a count for each of a part that the build lacks is marked as that part" {
  set_time_limit(2m)
  tab = with_step_five("Add [2 m5-screw per pedal].")
  expect problems(tab) == ["“Square and tighten” mentions the pedal bar, but the build has none."]
  expect tab.texts(css("mark")) == ["pedal bar ?"]
}

test "a bracket that has lost its opening is marked, and stops the printing" {
  set_time_limit(2m)
  tab = with_step_five("See step legs].")
  expect problems(tab) == ["“Square and tighten” has a bracket that has lost its “[”."]
  expect tab.texts(css("mark")) == ["]"] and tab.is_disabled("Print manual")
}

test "each other slip is explained" {
  set_time_limit(2m)
  (text, complaint) = each(
    (
      "See step 3.",
      "says “step 3”, which won't be renumbered. Name the topic in brackets instead.",
    ),
    ("Use the [sofa].", "has a bracket that can't be read: [sofa]"),
    ("Use the [lamp].", "mentions the lamp, but the build has none."),
    ("Add the [fit rail].", "fits the top rail, which an earlier step has fitted."),
    ("See [figure unpack].", "refers to the figure of “Unpack and count”, which has none."),
  )
  expect problems(with_step_five(text)) == ["“Square and tighten” {complaint}"]
}

type Slip = touching_digit | typed_count | unseen_title | circle

table complaint_about(slip: Slip) -> Str {
  :touching_digit => "“Fit the runners” has a number that touches a bracket's, so the two would read as one."
  :typed_count    => "“Fit the runners” says “4 screws”, which can't be checked against the bag. Use brackets, or drop the count."
  :unseen_title   => "“runners” needs a title in plain words, with no references or counts."
  :circle         => "“Mount the leg frames” can't come after “Join the frames”, because steps wait for each other in a circle."
}

test "a slip in a number, a title or the order is a draft's only problem" {
  set_time_limit(3m)
  slip = each(Slip.all)
  tab = open_tab("/")
  match slip {
    :touching_digit => reword(tab, "runners", "[3 m4-screw", "1[3 m4-screw")
    :typed_count => reword(tab, "runners", "back.", "back. Add 4 screws.")
    :unseen_title => {
      edit_topic(tab, "runners")
      tab.type("Title", "\u{200b}")
    }
    :circle => {
      edit_topic(tab, "legs")
      pick(tab, "Comes after", "Join the frames")
    }
  }

  expect problems(tab) == [complaint_about(slip)] and tab.is_disabled("Print manual")
  expect verdict(tab) == "Draft. 1 problem to mend before printing."
}

test "the typed counts that README.md gives as limits are printed unchecked" {
  set_time_limit(2m)
  tab = open_tab("/")
  reword(tab, "runners", "back.", "back. Each end × 4 screws. Use 8 [runner] (4 per runner).")
  expect problems(tab) == [] and tab.is_enabled("Print manual")
  expect step_text(tab, 10).ends_with("Each end × 4 screws. Use 8 drawer runners 9 (4 per runner).")
}

test "paper gets the finished manual alone, and never a draft" {
  set_time_limit(2m)
  tab = with_step_five("As in [step casters].")
  tab.set_printing(true)
  expect not tab.is_visible(css(".sheet")) and tab.is_visible(css(".problems"))
  tab.set_printing(false)
  tab.click("Swivel casters")
  tab.set_printing(true)
  expect tab.is_visible(css(".sheet"))
  for control in ["Print manual", "Passages", "Undo", css("aside"), "Edit step 1"] {
    expect not tab.is_visible(control)
  }
}
