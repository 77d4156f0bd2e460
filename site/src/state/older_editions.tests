// Editions that were issued in the older styles.
import json { Json }
import test_tabs { BrowserTab, css, open_tab }
import ../editions/cases { at_the_rear }
import ../rules/helpers { reworded }
import ../rules/library { Library, Topic }
import ../rules/options
import ../rules/sample
import ../views/visits {
  answer, differences, download_from, edit_topic, edition_rows, issue, named_steps, open_file,
  opening, stamp, step_text, store_topics,
}

with test_tabs

// These spell out what the page wrote then, so they don't follow a change to today's types.
fn old_edition(number: Int, topics: List<Topic>) -> Text {
  passages = json.encode(Library { topics })
  "\{\"number\":{number},\"date\":\"2027-01-0{number}\",\"note\":\"\",\"passages\":{passages}}"
}

fn styled_edition(number: Int, topics: List<Topic>, style: Str) -> Text {
  old_edition(number, topics).replace(`"note":""`, "\"note\":\"\",\"style\":\"{style}\"")
}

fn file_of(topics: List<Topic>, editions: [Text]) -> Text {
  passages = json.encode(Library { topics }).strip_suffix("}") else panic("it's JSON")
  passages + `,"editions":[` + editions.join(",") + "]}"
}

fn old_file() -> Text {
  file_of(at_the_rear(), [old_edition(1, sample.topics()), old_edition(2, at_the_rear())])
}

fn old_issued(edition: Str, revised: List<Text>) -> Text {
  `{"edition":` + edition + `,"revised":` + json.encode(revised) + "}"
}

fn old_storage() -> Text {
  codes = options.all_builds().map(build => build.code())
  first = old_issued(old_edition(1, sample.topics()), codes)
  second = old_issued(old_edition(2, at_the_rear()), codes.filter(code => code[5] != '0'))
  `{"issued":[` + "{first},{second}" + "]}"
}

fn open_old_browser() -> BrowserTab {
  tab = open_tab("/")
  store_topics(tab, at_the_rear())
  tab.store_file("editions", old_storage().bytes)
  tab.reload()
  tab
}

// WB-MS6-CLSP's stamp, and the end of its runners' step.
fn recalled(tab: BrowserTab, revision: Int) -> Text {
  tab.visit("/?model=WB-MS6-CLSP&revision={revision}")
  expect tab.is_enabled("Print manual")
  "{stamp(tab)}: {step_text(tab, 10).cut_text(" with ").1 else ""}"
}

const revisions: List<Text> = [
  "Revision 1, 2027-01-01: 36 M4 × 10 screws H. Their stops go at the back.",
  "Revision 2, 2027-01-02: 36 M4 × 10 screws H. Their stops go at the rear.",
  "Revision 3, 2027-03-01: 36 M4 × 10 screws H (3 per drawer runner). Their stops go at the rear.",
]

test "an old revision prints just its totals, and the working manual is a proof" {
  set_time_limit(3m)
  tab = open_old_browser()
  expect stamp(tab) == "Proof, not issued" and tab.has_text(css(".sheet"), " per ")
  expect [1, 2].map(it => recalled(tab, it)) == revisions[..2]
  tab.set_printing(true)
  expect tab.is_visible(css(".sheet")) and not tab.has_text(css(".sheet"), " per ")
  expect tab.stored_file("editions")?.text() == old_storage()
}

test "the counts for each piece are a change to issue, and no part of an old edition's changes" {
  set_time_limit(3m)
  tab = open_old_browser()
  expect differences(tab) == "Working passages: 864 manuals differ from edition 2"
  expect named_steps(tab) == [
    "Changed Step 2, Mount the leg frames",
    "Changed Step 3, Join the frames",
    "Changed Step 4, Tie the legs together",
    "Changed Step 10, Fit the runners",
  ]
  expect issue(tab) == "Issued edition 3." and stamp(tab) == "Revision 3, 2027-03-01"
  expect issue(tab) == "No edition was issued, since no manual differs from edition 3."
  tab.click("Edition 2")
  expect differences(tab) == "Edition 2: 648 manuals differ from edition 1"
  expect named_steps(tab) == ["Changed Step 10, Fit the runners"]
  expect [1, 2, 3].map(it => recalled(tab, it)) == revisions
}

test "each edition keeps its style in a file, whether that's an old one or a new one" {
  set_time_limit(4m)
  tab = open_old_browser()
  expect issue(tab) == "Issued edition 3."
  expect opening(tab, old_file()) == "Opened 21 topics. Undo brings back what was here."
  new_file = download_from(tab)

  fresh = open_tab("/", browser: "fresh")
  expect opening(fresh, old_file()).starts_with("Opened 21 topics, and added 2 editions.")
  expect opening(fresh, new_file).starts_with("Opened 21 topics, and added 1 edition.")
  expect [1, 2, 3].map(it => recalled(fresh, it)) == revisions
}

test "a file with an edition in each style gives each its reprints and its own manuals" {
  set_time_limit(4m)
  tab = open_tab("/")
  open_file(tab, file_of(at_the_rear(), [
    old_edition(1, sample.topics()),
    styled_edition(2, sample.topics(), "counts_per_piece"),
    styled_edition(3, at_the_rear(), "strict"),
  ]))
  expect answer(tab).starts_with("Opened 21 topics, and added 3 editions.")
  expect edition_rows(tab)
    == ["Edition 3 2027-01-03 648", "Edition 2 2027-01-02 864", "Edition 1 2027-01-01 864"]
  endings: List<Text> = [
    "18 M4 × 10 screws H. Their stops go at the back.",
    "18 M4 × 10 screws H (3 per drawer runner). Their stops go at the back.",
    "18 M4 × 10 screws H (3 per drawer runner). Their stops go at the rear.",
  ]
  for at, ending in endings {
    tab.visit("/?model=WB-MS3-CLSP&revision={at + 1}")
    expect step_text(tab, 10).ends_with(ending)
  }

  tab.visit("/?model=WB-MS3-CLSP&revision=")
  expect tab.texts(css(".verdict b")) == ["Finished."] and stamp(tab) == "Revision 3, 2027-01-03"
  tab.visit("/?model=WB-MS0-0000")
  expect stamp(tab) == "Revision 2, 2027-01-02"
  tab.visit("/?model=WB-MS0-0000&revision=3")
  expect tab.texts(css(".verdict b")) == ["Unknown revision."]
}

test "a file is refused if it goes back to an older style, or lacks edition 1" {
  set_time_limit(3m)
  tab = open_tab("/")
  first = styled_edition(1, sample.topics(), "strict")
  second = styled_edition(2, at_the_rear(), "counts_per_piece")
  expect opening(tab, file_of(at_the_rear(), [first, second]))
    == "The file's edition 2 is refused, since it prints in an older style than edition 1, so nothing has changed."
  expect opening(tab, file_of(at_the_rear(), [second]))
    == "The file's edition 2 is refused, since it stands where edition 1 should, so nothing has changed."
  expect stamp(tab) == "Proof, not issued" and tab.has_text(css("#step-10"), "at the back")
}

// Edition 1 has a page break, and too many bolts for each braked caster.
fn open_misprinted(is_from_file: Bool) -> BrowserTab {
  topics = reworded([
    ("runners", "Their ", "Their\u{c}"),
    ("casters", "[16 m6-bolt]", "[8 m6-bolt per brake-caster]"),
  ])
  edition = styled_edition(1, topics, "counts_per_piece")
  tab = open_tab("/")
  if is_from_file {
    expect opening(tab, file_of(topics, [edition]))
      .starts_with("Opened 21 topics, and added 1 edition.")
  } else {
    issued = old_issued(edition, options.all_builds().map(build => build.code()))
    store_topics(tab, topics)
    tab.store_file("editions", (`{"issued":[` + issued + "]}").bytes)
  }

  tab
}

test "a misprinted revision stays finished, and its correction is the next" {
  set_time_limit(3m)
  tab = open_misprinted(each(false, true))
  tab.visit("/?model=WB-MS3-CLSP&revision=1")
  expect stamp(tab) == "Revision 1, 2027-01-01" and tab.is_enabled("Print manual")
  expect tab.has_text(css("#step-6"), "(8 per braked caster)") and tab.count(css("mark")) == 0
  tab.click("Back to the working manual")
  expect tab.is_disabled("Print manual")
  edit_topic(tab, "casters")
  tab.type("Passage 2", "Fix their plates with [16 m6-bolt].")
  expect issue(tab) == "Issued edition 2." and stamp(tab) == "Revision 2, 2027-03-01"
  tab.click("Download the reprint list of edition 2")
  lines = tab.downloads()[0].text().lines()
  expect lines.size == 696
    and lines.all(line => line[5] != '0' or (line[7] == 'C' and line[4] != 'T'))
}

// The saved editions, as the page read them when it had no styles.
data OldHistory { issued: List<json.RawJson> }
OldHistory is Json { is_saved = true }

test "a tab that knows no styles can't read the editions once one has been added" {
  set_time_limit(2m)
  tab = open_old_browser()
  expect json.try_decode<OldHistory>(tab.stored_file("editions")?.text() else "") is not none
  expect issue(tab) == "Issued edition 3."
  expect json.try_decode<OldHistory>(tab.stored_file("editions")?.text() else "") is none
}

// The saved editions, as the page read them when it had two styles.
type TwoStyles = totals_only | counts_per_piece
data StyledEdition { style: TwoStyles }
data StyledIssued { edition: StyledEdition }
data StyledHistory { issued: List<StyledIssued> }

StyledHistory is Json {
  is_saved = true
  version = 2
  fn upgrade(take old: OldHistory) -> StyledHistory { StyledHistory { issued: [] } }
}

test "a tab that knows no strict style can't read the editions once one has been added" {
  set_time_limit(2m)
  tab = open_old_browser()
  expect issue(tab) == "Issued edition 3."
  saved = tab.stored_file("editions")?.text() else ""
  expect json.try_decode<StyledHistory>(saved) is none
  expect json.try_decode<StyledHistory>(saved.replace("strict", "counts_per_piece")) is not none
}
