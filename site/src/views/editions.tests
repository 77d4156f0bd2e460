import test_tabs { css, wait }
import ../editions/cases { with_oiled_legs }
import ./visits {
  differences, edition_rows, issue, named_steps, open_issued, open_plain, open_reissued, reword,
  stamp, store_topics,
}

with test_tabs

test "with no editions, every manual and every step is new" {
  set_time_limit(2m)
  tab = open_plain()
  expect differences(tab) == "Working passages: all 864 manuals are new"
  expect tab.count(css(".build.differs")) == 864 and named_steps(tab).size == 8
  expect named_steps(tab)[0] == "New Step 1, Unpack and count"
    and tab.is_visible("None has been issued yet.")
}

test "the working passages and each edition say which manuals and steps differ" {
  set_time_limit(3m)
  tab = open_issued()
  expect differences(tab) == "Working passages: 0 manuals differ from edition 1"
  reword(tab, "runners", "at the back", "at the rear")
  expect differences(tab) == "Working passages: 648 manuals differ from edition 1"
  expect stamp(tab) == "Proof, not issued"
    and named_steps(tab) == ["Changed Step 10, Fit the runners"]
  expect tab.count(css(".build.differs")) == 648

  // The map's first square is WB-MS0-0000.
  tab.click(css(`.build.same[x="104"][y="30"]`))
  expect stamp(tab) == "Revision 1, 2027-03-01" and tab.is_visible("No step differs.")
  tab.click("Three drawers")
  wait(24h)
  expect issue(tab, note: "Rear") == "Issued edition 2."
  expect differences(tab) == "Working passages: 0 manuals differ from edition 2"
  expect edition_rows(tab)
    == ["Edition 2 2027-03-02 Rear 648", "Edition 1 2027-03-01 First printing 864"]

  // What an edition changed has nothing to do with the passages now.
  tab.click("Undo")
  tab.click("Edition 2")
  expect differences(tab) == "Edition 2: 648 manuals differ from edition 1"
  expect tab.count(css(".build.differs")) == 648
    and named_steps(tab) == ["Changed Step 9, Fit the runners"]
  tab.click("Edition 1")
  expect differences(tab) == "Edition 1: all 864 manuals are new"
  tab.click("Show the working passages' changes")
  expect differences(tab) == "Working passages: 648 manuals differ from edition 2"
}

test "each edition has a reprint list to download" {
  set_time_limit(3m)
  tab = open_reissued()
  for number in [1, 2] { tab.click("Download the reprint list of edition {number}") }
  expect tab.downloads().map(file => file.name)
    == ["edition-1-reprints.csv", "edition-2-reprints.csv"]
  (first, second) = (tab.downloads()[0].text(), tab.downloads()[1].text())
  expect first.lines().size == 864
    and first.starts_with("WB-LA0-0000,1\n")
    and first.ends_with("\nWB-MT6-RLSP,1\n")
  expect second.lines().size == 648 and second.starts_with("WB-LA1-0000,2\n")
}

test "edits that print the same leave every manual at its revision, and drafts are marked" {
  set_time_limit(3m)
  tab = open_issued()
  reword(tab, "shelf", "[6 wood-screw]", "[6 wood-screw per shelf]")
  reword(tab, "runners", "Their ", "Their  ")
  expect differences(tab) == "Working passages: 0 manuals differ from edition 1"
  expect stamp(tab) == "Revision 1, 2027-03-01" and issue(tab).contains("no manual differs")
  reword(tab, "runners", "[3 m4-screw per runner]", "[18 m4-screw] (3 per drawer runner)")
  expect differences(tab)
    == "Working passages: 432 manuals differ from edition 1, and 432 are drafts"
  expect tab.count(css(".build.failing")) == 432 and tab.count(css(".build.same")) == 432
}

test "a new step is told apart from those that it renumbers" {
  set_time_limit(3m)
  tab = open_issued()
  store_topics(tab, with_oiled_legs())
  tab.visit("/?model=WB-MT0-0000")
  expect differences(tab) == "Working passages: 288 manuals differ from edition 1"
  expect named_steps(tab) == [
    "Only renumbered Step 1, Unpack and count",
    "Only renumbered Step 6, Screw in the feet",
    "New Step 7, Oil the legs",
    "Only renumbered Step 8, Turn the bench over (was 7)",
    "Only renumbered Step 9, Check your bench (was 8)",
  ]
}

test "the editions fit a phone, with a long note and an unknown model too" {
  set_time_limit(3m)
  tab = open_plain()
  tab.resize(375, 800)
  expect issue(tab, note: "Long".repeat(20)) == "Issued edition 1."
  tab.click("Revision 1")
  expect not tab.overflows_horizontally(css("html"))
  tab.visit("/?model=Sofa")
  expect differences(tab) == "Working passages: 0 manuals differ from edition 1"
  expect tab.count(css(".step-changes, .revisions")) == 0
}
