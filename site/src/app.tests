import random
import test_tabs { css, open_tab, wait }
import ./editions/cases { at_the_rear }
import ./editions/parcel { Parcel }
import ./rules/options
import ./views/visits {
  builds_verdict, download_from, issue, open_plain, problems, stamp, step_text, verdict,
}

with test_tabs

test "README.md's first manual goes as it says" {
  set_time_limit(3m)
  tab = open_tab("/")
  tab.click("Six drawers")
  expect tab.texts(css(".sheet h2")) == ["WB-MS6-CLSP"]
  expect step_text(tab, 10).contains("36 M4 × 10 screws H (3 per drawer runner)")
  tab.click("Edit step 10")
  passage = tab.value("Passage 1").replace("at the back", "at the rear")
  tab.type("Passage 1", passage)
  expect step_text(tab, 10).ends_with("at the rear.")

  tab.type("Passage 1", passage.replace("[3 m4-screw per runner]", "[18 m4-screw]"))
  expect problems(tab) == ["The steps leave M4 × 10 screws in the bag. 18 used, 36 packed."]
  expect builds_verdict(tab) == "432 of 864 builds can't be printed"
  expect tab.is_disabled("Print manual")
  tab.click("Passages")
  tab.type("Passage 1", passage)
  expect verdict(tab).starts_with("Finished.") and stamp(tab) == "Proof, not issued"

  expect issue(tab) == "Issued edition 1." and stamp(tab) == "Revision 1, 2027-03-01"
  expect tab.is_enabled("Print manual")
  tab.set_printing(true)
  expect tab.is_visible(css(".sheet"))
  tab.set_printing(false)
  file = Parcel.read(download_from(tab))
  expect tab.downloads()[0].name == "workbench-passages.json"
  expect file.passages.topics == at_the_rear() and file.editions.size == 1
}

test "choosing an option redraws the bench and renumbers its callouts" {
  set_time_limit(2m)
  tab = open_tab("/")
  expect tab.texts(css("#figure-1 .balloon[data-part=stretcher]")) == ["4"]
  expect tab.count(css("#figure-1 .solid[data-part=bearer]")) == 0
  tab.click("200 cm wide")
  expect tab.texts(css("#figure-1 .balloon[data-part=stretcher]")) == ["5"]
  expect tab.count(css("#figure-1 .solid[data-part=bearer]")) == 1
}

test "the address has the build, and one with no code gives the showroom's" {
  set_time_limit(2m)
  tab = open_tab("/?model=WB-LT0-0000")
  expect tab.is_checked("Timber legs")
  tab.click("Six drawers")
  tab.reload()
  expect tab.texts(css("#model")) == ["WB-LT6-0000"]
  tab.visit(each("/", "/?model="))
  expect tab.texts(css("#model")) == ["WB-MS3-CLSP"] and tab.is_enabled("Print manual")
}

test "a code is read whatever the case of its letters" {
  set_time_limit(2m)
  tab = open_tab("/?model=wb-lt6-0000")
  expect tab.texts(css(".sheet h2")) == ["WB-LT6-0000"] and tab.count(css(".step")) == 12
  expect tab.is_enabled("Print manual")
}

test "an unknown code has no manual, on screen or on paper, until a build is chosen" {
  set_time_limit(2m)
  tab = open_tab("/?model=WB-LT6-OOOO")
  expect tab.count(css(".sheet, .step")) == 0 and tab.is_disabled("Print manual")
  expect tab.has_text(css(".verdict"), "knows no model “WB-LT6-OOOO”")
  tab.set_printing(true)
  expect tab.count(css(".sheet, .step")) == 0 and tab.is_visible(css(".verdict"))
  tab.set_printing(false)

  // The showroom's own options can be chosen too.
  (option, code) = each(("Timber legs", "WB-MT3-CLSP"), ("Steel legs", "WB-MS3-CLSP"))
  tab.click(option)
  expect tab.address().ends_with("?model={code}") and tab.is_enabled("Print manual")
  tab.set_printing(true)
  expect tab.is_visible(css(".sheet")) and tab.texts(css(".sheet h2")) == [code]
}

test "with an unknown code, the passages can be edited, and All builds leads to a build" {
  set_time_limit(3m)
  tab = open_tab("/?model=Sofa")
  expect tab.has_text(css(".verdict"), "“Sofa”") and tab.count(css("aside input:checked")) == 0
  tab.click("Bag")
  expect tab.is_visible("Choose a build to see its bag.") and tab.count(css("tbody td")) == 0
  tab.click("Passages")
  expect tab.texts(css(".position")).all(number => number == "–")
  tab.click("Square and tighten")
  tab.type("Passage 1", "As in [step casters].")
  expect not tab.has_text(css(".editor"), "this build") and tab.count(css(".step")) == 0
  tab.click("All builds")
  wait(1s)
  tab.click("Show me")
  expect tab.address().ends_with("?model=WB-MS3-0LSP")
    and tab.has_text(css(".editor"), "this build")
}

test "however a code is mistyped, the page has that model's manual and drawings, or none" {
  set_time_limit(5m)
  codes = options.all_builds().map(build => build.code())
  slips: List<Text> = ["", "O", "0", "l", "s", "3", "-", "%20", "%00", "%FF", "%zz", "%C3%A9"]
  tab = open_plain()
  var rng = random.new(1)
  for slip in slips {
    code = codes[rng.below(codes.size)]
    at = rng.below(code.size)

    // The slip takes a character's place, and is added at the end. Then only the case is wrong.
    typed: List<Text> = [
      "{code[..at]}{slip}{code[at + 1..]}",
      "{code}{slip}",
      "{code[..at].lower_ascii()}{code[at..]}",
    ]
    for given in typed {
      tab.visit("/?model={given}")
      named = codes.filter(it => it.equals_no_case_ascii(given))
      expect (given, tab.texts(css(".sheet h2"))) == (given, named)
      expect tab.is_disabled("Print manual") == named.is_empty()
      expect (tab.count(css(".solid")) == 0) == named.is_empty()
    }
  }
}

test "every tab fits a phone" {
  set_time_limit(3m)
  tab = open_tab("/?model=WB-MT0-0000")
  tab.resize(375, 800)
  for control in ["Drawing", "Passages", "Join the frames", "Bag", "All builds", "Editions"] {
    tab.click(control)
    expect not tab.overflows_horizontally(css("html"))
  }
}

test "random use never breaks the page" {
  set_time_limit(5m)
  open_plain().run_random_steps(40)
}
