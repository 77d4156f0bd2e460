import test_tabs { BrowserTab, css }
import ../rules/helpers { redrawn, reworded }
import ../rules/library { Library, Topic }
import ../rules/sample
import ../views/visits {
  edit_topic, issue, open_issued, open_plain, open_reissued, reword, stamp, store_topics, verdict,
}

with test_tabs

test "an old revision has its own words and date, and is shown as superseded" {
  set_time_limit(3m)
  tab = open_reissued()
  expect stamp(tab) == "Revision 2, 2027-03-02" and tab.has_text(css("#step-10"), "at the rear")
  expect tab.texts(css(".revisions li"))
    == ["Revision 2 2027-03-02, edition 2", "Revision 1 2027-03-01, edition 1"]
  tab.click("Revision 2")
  expect verdict(tab) == "As issued. Revision 2 is the latest."
  tab.click("Revision 1")
  expect tab.address() == "/?model=WB-MS3-CLSP&revision=1" and tab.is_enabled("Undo")
  tab.reload()
  expect stamp(tab) == "Revision 1, 2027-03-01" and tab.has_text(css("#step-10"), "at the back")
  expect verdict(tab) == "Superseded. This is revision 1, and the latest is 2."

  // The paper is just as it was issued.
  tab.set_printing(true)
  expect stamp(tab) == "Revision 1, 2027-03-01" and not tab.is_visible(css(".verdict"))
  tab.set_printing(false)
  tab.click("Back to the working manual")
  expect tab.address() == "/?model=WB-MS3-CLSP" and stamp(tab) == "Revision 2, 2027-03-02"
  tab.visit("/?model=WB-MS0-0000")
  expect stamp(tab) == "Revision 1, 2027-03-01"
}

test "a revision can't be edited, and choosing another build leaves it" {
  set_time_limit(3m)
  tab = open_issued()
  tab.click("No shelf")
  edit_topic(tab, "legs")
  expect tab.count(css(".step button, .editor")) == 17 and tab.count(css(".shift")) > 0
  tab.click("Editions")
  tab.click("Revision 1")
  tab.click("Passages")
  expect tab.count(css(".step button, .editor, .shift")) == 0
  expect tab.is_visible("Revision 1 has been issued, and can't be edited.")
  tab.click("Timber legs")
  expect tab.address() == "/?model=WB-MT3-CL0P" and tab.count(css(".editor")) == 1
}

test "a revision prints, with its own drawing and bag, while its working manual is a draft" {
  set_time_limit(3m)
  tab = open_issued()
  reword(tab, "runners", "[3 m4-screw per runner]", "[18 m4-screw]")
  reword(tab, "shelf", "[fit shelf]", "board")
  tab.visit("/?model=WB-MS6-CLSP")
  expect tab.is_disabled("Print manual") and tab.texts(css(".legend .danger")) == ["no step"]
  tab.visit("/?model=wb-ms6-clsp&revision=1")
  expect tab.is_enabled("Print manual") and tab.count(css(".problems, .legend .danger")) == 0
  tab.click("Bag")
  expect tab.count(css("td .danger")) == 0 and tab.has_text(css("tbody"), "36 in step 10")
  tab.set_printing(true)
  expect tab.is_visible(css(".sheet")) and tab.has_text(css("#step-10"), "36 M4 × 10 screws")
}

test "an unknown revision has no manual, on screen or on paper" {
  set_time_limit(3m)
  tab = open_issued()
  for given in ["2", "0", "x", "-1", "01", "1.0", "1x", "99999999999999999999"] {
    tab.visit("/?model=WB-MS6-CLSP&revision={given}")
    expect tab.count(css(".sheet, .solid")) == 0 and tab.is_disabled("Print manual")
    expect verdict(tab)
      == "Unknown revision. This browser knows no revision “{given}” of this model."
    expect tab.texts(css(".paper p"))
      == ["There's no manual to show. The Editions tab lists this model's revisions."]
  }

  tab.set_printing(true)
  expect tab.count(css(".sheet")) == 0 and tab.is_visible(css(".verdict"))
  tab.set_printing(false)
  tab.click("Back to the working manual")
  expect tab.texts(css(".sheet h2")) == ["WB-MS6-CLSP"]
  tab.visit("/?model=Sofa&revision=1")
  expect verdict(tab).starts_with("Unknown model.") and tab.count(css(".sheet")) == 0
  expect tab.texts(css(".paper p"))
    == ["There's no manual to show. Check the code in the address, or choose the bench's options."]
}

test "Undo, Redo and Restore the sample leave the editions alone" {
  set_time_limit(4m)
  tab = open_reissued()
  edit_topic(tab, "pegboard")
  tab.type("Figure", "The bench, upside down")
  expect issue(tab) == "Issued edition 3."
  reword(tab, "runners", "at the rear", "at the back")
  expect issue(tab) == "Issued edition 4." and stamp(tab) == "Revision 4, 2027-03-02"
  saved = tab.stored_file("editions")
  while tab.is_enabled("Undo") { tab.click("Undo") }
  expect stamp(tab) == "Proof, not issued" and tab.count(css(".revisions li")) == 4
  while tab.is_enabled("Redo") { tab.click("Redo") }
  expect stamp(tab) == "Revision 4, 2027-03-02"
  for control in ["File", "Restore the sample", "Restore"] { tab.click(control) }
  expect stamp(tab) == "Proof, not issued" and tab.stored_file("editions") == saved
}

// The sheet as the browser lays it out for printing, leaving aside the revision and date.
fn layout(tab: BrowserTab) -> List<Text> {
  boxes = tab.bounding_boxes(css(".step :is(b, a, .callout, .letter, path, circle)"))
  tab.texts(css(".step :is(h4, p, b, figcaption), .sheet li"))
    + boxes.map(box => [box.x, box.y, box.width, box.height].map(it => it.to_fixed(0)).join(" "))
}

test "a manual keeps its revision just when the browser lays it out as it was issued" {
  set_time_limit(5m)
  first = redrawn(sample.topics(), "unpack", :upright)
  var variants: List<List<Topic>> = [
    redrawn(first, "unpack", :upside_down),
    redrawn(first, "unpack", :omitted),
    redrawn(first, "legs", :upright),
    first.map(it => Topic { ..it, title: " {it.title.replace(" ", "  ")} " }),
    Library { topics: first }.with_change(:move("square", "unpack")).topics,
    Library { topics: first }.with_change(:move("feet", "square")).topics,
  ]
  for words in [
    "Stand the  [fit steel-frame]\n on",
    "\tStand\u{a0}the [ fit steel-frame ] on",
    "\u{a0}Stand the [fit steel-frame] on",
    "Stand \u{a0}the [fit steel-frame] on",
    "Stand the[fit steel-frame] on",
    "Stand the [fit steel-frame]on",
    "Stand the [fit steel-frame] in",
  ] {
    variants.push(
      redrawn(reworded([("legs", "Stand the [fit steel-frame] on", words)]), "unpack", :upright)
    )
  }

  for (name, from, to) in [
    ("rails", "[4 m8-washer per rail]", "[8 m8-washer]  (4 per top rail)"),
    ("rails", "[4 m8-washer per rail]", "[8 m8-washer]"),
    ("stretchers", "[2 m8-nut per stretcher]", "[2 m8-nut]"),
  ] {
    variants.push(redrawn(reworded([(name, from, to)]), "unpack", :upright))
  }

  tab = open_plain()
  store_topics(tab, first)
  expect issue(tab) == "Issued edition 1."
  tab.click("Drawing")
  tab.set_printing(true)
  as_issued = layout(tab)
  var kept = 0
  for at, topics in variants {
    store_topics(tab, topics)
    is_same = layout(tab) == as_issued
    expect (at, stamp(tab))
      == (at, if is_same { "Revision 1, 2027-03-01" } else { "Proof, not issued" })
    if is_same { kept += 1 }
  }

  expect kept == 9
}
