// Characters that can't be seen, as they're pasted into the page.
import test_tabs { BrowserTab, css, open_tab }
import ./visits { builds_verdict, differences, issue, open_issued, reword, stamp, step_text }

with test_tabs

const warning =
  " Never load a drawer beyond the weight on its label, and never open several together."

// Step 10's words, and where its last link falls, on paper.
fn printed(tab: BrowserTab) -> Text {
  tab.set_printing(true)
  box = tab.bounding_box(css("#step-10 a"))
  found = "{step_text(tab, 10)} {box.x} {box.y}"
  tab.set_printing(false)
  found
}

test "a page break and no-break spaces print as plain spaces, and are the same revision" {
  set_time_limit(3m)
  tab = open_tab("/")
  plain = "Their stops go at the back.{warning} See [step drawers]."
  pasted = plain.replace("Their ", "Their\u{c}").replace(warning, warning.replace(" ", "\u{a0}"))
  reword(tab, "runners", "Their stops go at the back.", pasted)
  as_pasted = printed(tab)
  expect issue(tab) == "Issued edition 1."
  reword(tab, "runners", pasted, plain)
  expect printed(tab) == as_pasted and stamp(tab) == "Revision 1, 2027-03-01"
  expect differences(tab) == "Working passages: 0 manuals differ from edition 1"
}

test "characters with no ink change no manual, and don't keep two numbers apart" {
  set_time_limit(3m)
  tab = open_issued()
  reword(tab, "runners", "stops go at the back.", "sto\u{ad}ps go at the back.\u{200b}")
  tab.press_in("Title", "ctrl+a")
  tab.paste("Title", "\u{feff}Fit the runners")
  expect differences(tab) == "Working passages: 0 manuals differ from edition 1"
  expect issue(tab) == "No edition was issued, since no manual differs from edition 1."
  reword(tab, "runners", "[3 m4", "1\u{200b}[3 m4")
  expect builds_verdict(tab) == "648 of 864 builds can't be printed"
}
