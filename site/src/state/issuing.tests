import test_tabs { css, open_blank_tab, open_tab, wait }
import ../views/visits {
  answer, ask_to_issue, issue, open_issued, open_plain, reword, stamp, store_text,
}

with test_tabs

test "a proof becomes revision 1 when it's issued, and can't be issued again" {
  set_time_limit(3m)
  tab = open_tab("/")
  expect stamp(tab) == "Proof, not issued" and tab.is_enabled("Print manual")
  tab.set_printing(true)
  expect stamp(tab) == "Proof, not issued"
  tab.set_printing(false)
  expect issue(tab, note: "First printing") == "Issued edition 1."
  expect stamp(tab) == "Revision 1, 2027-03-01" and tab.value("Note for the next edition") == ""
  wait(48h)
  tab.reload()
  expect stamp(tab) == "Revision 1, 2027-03-01"
  expect issue(tab) == "No edition was issued, since no manual differs from edition 1."
  tab.set_printing(true)
  expect stamp(tab) == "Revision 1, 2027-03-01"
}

test "nothing is issued without a yes" {
  set_time_limit(2m)
  tab = open_plain()
  ask_to_issue(tab)
  tab.press("escape")
  wait(1s)
  expect stamp(tab) == "Proof, not issued" and tab.stored_file("editions") is none
}

test "an edition has the writer's date at the yes, which is written alike in any language" {
  set_time_limit(2m)
  tab = open_blank_tab()
  tab.set_time_zone("Pacific/Auckland")
  tab.set_language("de")
  tab.visit("/?model=WB-MS0-0000")
  ask_to_issue(tab)
  wait(3h)
  tab.click("Issue")
  expect answer(tab) == "Issued edition 1." and stamp(tab) == "Revision 1, 2027-03-02"
}

test "drafts stop an edition straight after the keystroke, and have no revision" {
  set_time_limit(3m)
  tab = open_issued()
  reword(tab, "runners", "[3 m4-screw per runner]", "[18 m4-screw]")
  expect issue(tab) == "No edition was issued, since 432 builds are drafts."
  expect stamp(tab) == "Proof, not issued"
  reword(tab, "runners", "[18 m4-screw]", "[18 m4-screw] (3 per drawer runner)")
  expect stamp(tab) == "Revision 1, 2027-03-01"
  tab.click("Six drawers")
  expect stamp(tab) == "" and tab.is_disabled("Print manual")
}

test "an edition that can't be saved isn't issued, and its note is kept" {
  set_time_limit(2m)
  tab = open_plain()
  tab.set_storage_full(true)
  expect issue(tab, note: "Spring").contains("couldn't save")
  expect stamp(tab) == "Proof, not issued" and tab.value("Note for the next edition") == "Spring"
  tab.set_storage_full(false)
  expect issue(tab) == "Issued edition 1."
}

test "saved editions that can't be read aren't written over" {
  set_time_limit(2m)
  tab = open_plain()
  tab.store_file("editions", "damaged".bytes)
  expect issue(tab).contains("can't be read") and tab.has_text(css(".alert"), "can't be read")
  expect tab.stored_file("editions")?.text() == "damaged" and stamp(tab) == "Proof, not issued"
}

test "of two tabs that are both at the question, only the first to say yes issues" {
  set_time_limit(3m)
  (first, second) = (open_issued(), open_tab("/"))
  reword(first, "runners", "at the back", "at the rear")
  ask_to_issue(first)
  ask_to_issue(second)
  first.click("Issue")

  // The second says yes while the first is still checking, or once it's done.
  if each(false, true) { wait(1s) }
  second.click("Issue")
  expect answer(first) == "Issued edition 2."
  expect answer(second) == "No edition was issued, since no manual differs from edition 2."
  expect [first, second].all(tab => stamp(tab) == "Revision 2, 2027-03-01")
}

test "a tab hears of another's edition" {
  set_time_limit(2m)
  (first, second) = (open_plain(), open_plain())
  expect issue(first) == "Issued edition 1." and stamp(second) == "Revision 1, 2027-03-01"
}

test "the passages that are issued are those that are saved at the yes" {
  set_time_limit(2m)
  tab = open_plain()
  ask_to_issue(tab)
  store_text(tab, `{"topics": []}`, is_heard: false)
  tab.click("Issue")
  expect answer(tab).contains("864 builds are drafts")
}

test "an edit that the browser had no room for is still issued as it's shown" {
  set_time_limit(2m)
  tab = open_tab("/")
  reword(tab, "runners", "at the back", "behind")
  tab.set_storage_full(true)
  reword(tab, "runners", "behind", "at the rear")
  tab.set_storage_full(false)
  ask_to_issue(tab)
  tab.click("Issue")
  wait(1s)
  tab.click("Revision 1")
  expect tab.has_text(css("#step-10"), "at the rear")
}

test "the note's field has its own Undo, and the focus comes back after the question" {
  set_time_limit(2m)
  tab = open_tab("/")
  reword(tab, "runners", "at the back", "at the rear")
  tab.click("Editions")
  tab.type("Note for the next edition", "Rear")
  tab.press("ctrl+z")
  expect tab.has_text(css("#step-10"), "at the rear")
  expect issue(tab) == "Issued edition 1." and tab.is_focused("Issue edition")
}
