// Editions that were issued before the page printed a count for each piece.
import json { Json }
import test_tabs { BrowserTab, css, open_tab, wait }
import ../editions/cases { at_the_rear }
import ../rules/library { Library, Topic }
import ../rules/options
import ../rules/sample
import ../views/visits { answer, from_menu, issue, open_file, stamp }

with test_tabs

// These spell out what the page wrote then, so they don't follow a change to today's types.
fn old_edition(number: Int, topics: List<Topic>) -> Text {
  passages = json.encode(Library { topics })
  "\{\"number\":{number},\"date\":\"2027-01-0{number}\",\"note\":\"\",\"passages\":{passages}}"
}

fn old_file() -> Text {
  topics = json.encode(Library { topics: at_the_rear() }).strip_suffix("}") else panic("it's JSON")
  editions = [old_edition(1, sample.topics()), old_edition(2, at_the_rear())]
  topics + `,"editions":[` + editions.join(",") + "]}"
}

fn old_issued(edition: Str, revised: List<Text>) -> Text {
  `{"edition":` + edition + `,"revised":` + json.encode(revised) + "}"
}

fn old_storage() -> Text {
  codes = options.all_builds().map(build => build.code())
  first = old_issued(old_edition(1, sample.topics()), codes)
  second = old_issued(old_edition(2, at_the_rear()), codes.filter(code => code[5] != '0'))
  `{"issued":[` + "{first},{second}" + "]}"
}

fn open_old_browser() -> BrowserTab {
  tab = open_tab("/")
  tab.store(:local, "library", json.encode(Library { topics: at_the_rear() }))
  tab.store_file("editions", old_storage().bytes)
  tab.reload()
  tab
}

// WB-MS6-CLSP's stamp, and the end of its runners' step.
fn recalled(tab: BrowserTab, revision: Int) -> Text {
  tab.visit("/?model=WB-MS6-CLSP&revision={revision}")
  expect tab.is_enabled("Print manual")
  "{stamp(tab)}: {tab.texts(css("#step-10 p")).join("").cut_text(" with ").1 else ""}"
}

const revisions: List<Text> = [
  "Revision 1, 2027-01-01: 36 M4 × 10 screws H. Their stops go at the back.",
  "Revision 2, 2027-01-02: 36 M4 × 10 screws H. Their stops go at the rear.",
  "Revision 3, 2027-03-01: 36 M4 × 10 screws H (3 per drawer runner). Their stops go at the rear.",
]

test "an old revision prints just its totals, and the working manual is a proof" {
  set_time_limit(3m)
  tab = open_old_browser()
  expect stamp(tab) == "Proof, not issued" and tab.has_text(css(".sheet"), " per ")
  expect [1, 2].map(it => recalled(tab, it)) == revisions[..2]
  tab.set_printing(true)
  expect tab.is_visible(css(".sheet")) and not tab.has_text(css(".sheet"), " per ")
  expect tab.stored_file("editions")?.text() == old_storage()
}

test "the counts for each piece are a change to issue, and no part of an old edition's changes" {
  set_time_limit(3m)
  tab = open_old_browser()
  tab.click("Editions")
  wait(1s)
  expect tab.texts(css("#differences")) == ["Working passages: 864 manuals differ from edition 2"]
  expect tab.texts(css(".step-changes li")) == [
    "Changed Step 2, Mount the leg frames",
    "Changed Step 3, Join the frames",
    "Changed Step 4, Tie the legs together",
    "Changed Step 10, Fit the runners",
  ]
  expect issue(tab) == "Issued edition 3." and stamp(tab) == "Revision 3, 2027-03-01"
  expect issue(tab) == "No edition was issued, since no manual differs from edition 3."
  tab.click("Edition 2")
  expect tab.texts(css("#differences")) == ["Edition 2: 648 manuals differ from edition 1"]
  expect tab.texts(css(".step-changes li")) == ["Changed Step 10, Fit the runners"]
  expect [1, 2, 3].map(it => recalled(tab, it)) == revisions
}

test "each edition keeps its style in a file, whether that's an old one or a new one" {
  set_time_limit(4m)
  tab = open_old_browser()
  expect issue(tab) == "Issued edition 3."
  open_file(tab, old_file())
  expect answer(tab) == "Opened 21 topics. Undo brings back what was here."
  from_menu(tab, "Download the passages")
  wait(1s)

  fresh = open_tab("/", browser: "fresh")
  open_file(fresh, old_file())
  expect answer(fresh).starts_with("Opened 21 topics, and added 2 editions.")
  open_file(fresh, tab.downloads()[0].text())
  expect answer(fresh).starts_with("Opened 21 topics, and added 1 edition.")
  expect [1, 2, 3].map(it => recalled(fresh, it)) == revisions
}

// The saved editions, as the page read them when it had no styles.
data OldHistory { issued: List<json.RawJson> }
OldHistory is Json { is_saved = true }

test "a tab that knows no styles can't read the editions once one has been added" {
  set_time_limit(2m)
  tab = open_old_browser()
  expect json.try_decode<OldHistory>(tab.stored_file("editions")?.text() else "") is not none
  expect issue(tab) == "Issued edition 3."
  expect json.try_decode<OldHistory>(tab.stored_file("editions")?.text() else "") is none
}

// The saved editions, as the page read them when it had two styles.
type TwoStyles = totals_only | counts_per_piece
data StyledEdition { style: TwoStyles }
data StyledIssued { edition: StyledEdition }
data StyledHistory { issued: List<StyledIssued> }

StyledHistory is Json {
  is_saved = true
  version = 2
  fn upgrade(take old: OldHistory) -> StyledHistory { StyledHistory { issued: [] } }
}

test "a tab that knows no strict style can't read the editions once one has been added" {
  set_time_limit(2m)
  tab = open_old_browser()
  expect issue(tab) == "Issued edition 3."
  saved = tab.stored_file("editions")?.text() else ""
  expect json.try_decode<StyledHistory>(saved) is none
  expect json.try_decode<StyledHistory>(saved.replace("strict", "counts_per_piece")) is not none
}
