// The count for each piece, as it's read from the page.
import test_tabs { css, open_tab }
import ./visits { builds_verdict, edit_topic, open_plain, problems, reword, step_text }

with test_tabs

test "the count for each piece follows the total in plain words, on screen and on paper" {
  set_time_limit(2m)
  tab = open_tab("/?model=WB-MS6-CLSP")
  expect tab.is_enabled("Print manual")
  for is_printing in [false, true] {
    tab.set_printing(is_printing)
    expect step_text(tab, 10)
      == "Fix the drawer runners 9 inside the drawer cabinets 8 with 36 M4 × 10 screws H (3 per drawer runner). Their stops go at the back."
    expect tab.texts(css("#step-10 p b")) == ["drawer runners", "36"]
    expect tab.texts(css("#step-10 p .unbroken")) == ["9", "8", "36 M4 × 10 screws H"]
    expect tab.texts(css("#step-10 p .callout")) == ["9", "8"]
    expect tab.is_visible("146 fasteners, actual size when printed at 100%")
    expect tab.texts(css(".bag li")).has("H 36 M4 × 10 screws")
  }
}

test "each bracket gets its own, but only where the build has two or more pieces" {
  set_time_limit(2m)
  tab = open_tab("/")
  endings: List<(Str, Int, Str)> = [
    (
      "WB-MS6-CLSP",
      9,
      "Bolt from inside, with 8 M6 × 16 bolts E (4 per drawer cabinet) and 8 M6 nuts G (4 per drawer cabinet).",
    ),
    ("WB-MS3-CLSP", 9, "Bolt from inside, with 4 M6 × 16 bolts E and 4 M6 nuts G."),
    (
      "WB-MS0-00S0",
      4,
      "Secure the ends with 4 M8 × 60 bolts B (2 per stretcher), 4 M8 washers C (2 per stretcher) and 4 M8 nuts D (2 per stretcher).",
    ),
    ("WB-MS0-0000", 4, "Secure the ends with 2 M8 × 60 bolts B, 2 M8 washers C and 2 M8 nuts D."),
    ("WB-MA0-0000", 6, "and push in 4 lock pins E (1 per inner leg)."),
  ]
  for (code, step, ending) in endings {
    tab.visit("/?model={code}")
    expect step_text(tab, step).ends_with(ending)
  }
}

test "no count runs off a phone's screen, or out of its column on paper" {
  set_time_limit(2m)
  tab = open_tab("/?model={each("WB-MA0-0000", "WB-MA6-RLSP")}")
  for (width, is_printing) in [(375, false), (680, true)] {
    tab.resize(width, 800)
    tab.set_printing(is_printing)
    expect not tab.overflows_horizontally(css("html"))
    for step in 1..=tab.count(css(".step")) {
      expect not tab.overflows_horizontally(css("#step-{step} .words"))
    }
  }
}

test "a count with no per has just its total, even if it would divide evenly" {
  set_time_limit(2m)
  tab = open_tab("/")
  expect step_text(tab, 15).contains("with 4 M6 × 16 bolts E.")
  reword(tab, "lamp", "[4 m6-bolt]", "[2 m6-bolt per lamp-arm]")
  expect step_text(tab, 15).contains("with 4 M6 × 16 bolts E (2 per lamp arm).")
}

test "a draft shows where a wrong total came from" {
  set_time_limit(2m)
  tab = open_tab("/")
  reword(tab, "runners", "[3 m4-screw per runner]", "[4 m4-screw per runner]")
  expect tab.is_disabled("Print manual")
  expect step_text(tab, 10).contains("with 24 M4 × 10 screws H (4 per drawer runner).")
}

test "a count for each of a part that the build lacks shows just that part" {
  set_time_limit(2m)
  tab = open_tab("/")
  edit_topic(tab, "rails")
  tab.type("Passage 2", tab.value("Passage 2").replace("m8-nut per rail", "m8-nut per bearer"))
  expect tab.is_disabled("Print manual")
  expect step_text(tab, 3).contains("8 M8 washers C (4 per top rail) and center bearer ?. Leave")
}

test "the help beside the passages gives what's printed" {
  set_time_limit(2m)
  tab = open_plain()
  edit_topic(tab, "rails")
  expect tab.has_text(css(".notation"), "(4 per top rail)")
  expect step_text(tab, 3).contains("8 M8 nuts D (4 per top rail).")
}

test "a count for each piece that's more than the factory packs is marked, and stops the printing" {
  set_time_limit(2m)
  tab = open_tab("/")
  edit_topic(tab, "casters")
  tab.type("Passage 2", "Fix their plates with [8 m6-bolt per brake-caster].")
  expect tab.is_disabled("Print manual")
  expect problems(tab) == [
    "“Fit the casters” counts M6 × 16 bolts per piece. The manual gives 8 for each braked caster, where the factory packs 4.",
  ]
  expect tab.texts(css("mark")) == ["16 M6 × 16 bolts E (8 per braked caster)"]
}

test "a count for each piece may be split, and another count may take the rest" {
  set_time_limit(3m)
  tab = open_tab("/")
  split = "[1 m4-screw per runner] and then [2 m4-screw per runner]"
  reword(tab, "runners", "[3 m4-screw per runner]", split)
  expect tab.is_enabled("Print manual")
  expect step_text(tab, 10).contains(
    "6 M4 × 10 screws H (1 per drawer runner) and then 12 M4 × 10 screws H (2 per drawer runner)"
  )
  reword(tab, "runners", split, "[2 m4-screw per runner] and [6 m4-screw]")
  expect tab.is_enabled("Print manual")
  expect builds_verdict(tab) == "432 of 864 builds can't be printed"
}
