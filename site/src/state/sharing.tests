import json
import test_tabs { css, open_tab, wait }
import ../editions/cases { at_the_rear, history_of }
import ../rules/library { Passage, Topic }
import ../views/visits {
  answer, ask_to_issue, download_from, edit_topic, edition_rows, from_menu, issue, open_file,
  open_issued, open_plain, opening, problems, reword, stamp, store_topics,
}

with test_tabs

// The sample is its edition 1, and these are its passages and its edition 2.
fn file_with(topics: List<Topic>) -> Text {
  Parcel(Library { topics }, history_of([sample.topics(), topics]).editions()).write()
}

test "editions go to other browsers in the file, unless those have issued their own" {
  set_time_limit(5m)
  tab = open_issued()
  file_a = download_from(tab)
  reword(tab, "runners", "at the back", "at the rear")
  wait(24h)
  expect issue(tab, note: "Rear") == "Issued edition 2."
  file_b = download_from(tab)
  both: List<Text> = ["Edition 2 2027-03-02 Rear 648", "Edition 1 2027-03-01 First printing 864"]

  fresh = open_tab("/", browser: "fresh")
  expect opening(fresh, file_b).starts_with("Opened 21 topics, and added 2 editions.")
  expect edition_rows(fresh) == both and stamp(fresh) == "Revision 2, 2027-03-02"
  expect opening(fresh, file_a) == "Opened 21 topics. Undo brings back what was here."
  expect edition_rows(fresh) == both and stamp(fresh) == "Proof, not issued"
  expect fresh.has_text(css("#step-10"), "at the back")
  expect opening(fresh, `{"topics": []}`).starts_with("Opened 0 topics.")
    and edition_rows(fresh) == both

  other = open_tab("/", browser: "other")
  expect opening(other, file_a).starts_with("Opened 21 topics, and added 1 edition.")
  reword(other, "runners", "at the back", "behind")
  expect issue(other) == "Issued edition 2."
  own = download_from(other)
  expect opening(other, file_b)
    == "The file's edition 2 is refused, since it differs from this browser's edition 2, so nothing has changed."
  expect download_from(other) == own and other.has_text(css("#step-10"), "behind")
}

test "a file is refused whole if an edition has drafts, is damaged or can't be saved" {
  set_time_limit(3m)
  good = file_with(at_the_rear())
  (first, some(second)) = good.cut_text(`"number": 2`) else panic("it has an edition 2")
  tab = open_tab("/")
  expect opening(
    tab,
    first + `"number": 2` + second.replace("[3 m4-screw per runner]", "[18 m4-screw]"),
  ) == "The file's edition 2 is refused, since 432 builds are drafts, so nothing has changed."
  expect opening(tab, good.replace("2027-03-02", "soon"))
    .starts_with("The file's edition 2 can't be read")
  tab.set_storage_full(true)
  expect opening(tab, good).starts_with("The file's editions can't be added")
  expect edition_rows(tab) == [] and tab.stored_file("editions") is none
  expect tab.is_disabled("Undo") and tab.has_text(css("#step-10"), "at the back")
}

test "a download warns of saved editions that can't be read, and leaves them as they are" {
  set_time_limit(2m)
  tab = open_tab("/")
  tab.store_file("editions", "damaged".bytes)
  downloaded = Parcel.read(download_from(tab))
  expect answer(tab) == "The saved editions can't be read, so the file may lack some."
  expect downloaded.passages.topics.size == 21 and downloaded.editions == []
  expect tab.stored_file("editions")?.text() == "damaged"
}

test "a file that's opened while another tab issues takes nothing from that tab" {
  set_time_limit(3m)
  (issuer, opener) = (open_tab("/"), open_tab("/"))
  opener.add_file("theirs.json", "application/json", file_with(at_the_rear()))
  from_menu(opener, "Open passages…")
  ask_to_issue(issuer, note: "Ours")
  issuer.click("Issue")
  opener.drop_files(css(".drop-zone"), ["theirs.json"])
  expect answer(issuer) == "Issued edition 1."
  expect answer(opener).starts_with("The file's edition 1 is refused")
  expect edition_rows(opener) == ["Edition 1 2027-03-01 Ours 864"]
}

test "passages that come after a topic that isn't there can be downloaded and opened again" {
  set_time_limit(3m)
  haunted = sample.topics()
    .map(it => if it.name == "bearer" { Topic { ..it, after: ["ghost"] } } else { it })
  tab = open_tab("/")
  store_topics(tab, haunted)
  expect issue(tab) == "Issued edition 1."
  file = download_from(tab)
  fresh = open_tab("/?model=WB-LS3-CLSP", browser: "fresh")
  expect opening(fresh, file).starts_with("Opened 21 topics, and added 1 edition.")
  expect stamp(fresh) == "Revision 1, 2027-03-01"
  expect fresh.texts(css("#step-4 h4")) == ["4 Brace the middle"]

  // The edition is still the one that was issued, and the name can't be put back by hand.
  expect opening(tab, download_from(fresh)) == "Opened 21 topics. Undo brings back what was here."
  (before, some(after)) = file.cut_text(`"after": []`) else panic("a topic comes after none")
  expect opening(fresh, before + `"after": ["ghost"]` + after)
    == "A topic comes after “ghost”, which isn't in the file, so nothing has changed."
}

test "downloaded passages can be opened again, after the sample has been restored" {
  set_time_limit(2m)
  tab = open_plain()
  edit_topic(tab, "legs")
  tab.type("Title", "Legs")
  file = download_from(tab)
  from_menu(tab, "Restore the sample")
  tab.click("Restore")
  expect tab.texts(css("#step-2 h4")) == ["2 Mount the leg frames"]
  open_file(tab, file)
  expect tab.texts(css("#step-2 h4")) == ["2 Legs"]
}

test "some other file changes nothing" {
  set_time_limit(2m)
  tab = open_plain()
  open_file(tab, `{"name": "a sofa"}`)
  expect tab.has_text(css(".toast"), "nothing has changed")
  expect tab.count(css(".step")) == 8 and tab.is_disabled("Undo")
}

test "a file with a misspelled field, or a misspelled topic to come after, changes nothing" {
  set_time_limit(2m)
  (rest, misspelling) = each(
    (`"passages": [{"txt": "Unplug it first."}]`, "txt"),
    (`"passages": [], "after": ["castors"]`, "castors"),
  )
  tab = open_plain()
  open_file(tab, `{"topics": [{"name": "a", "title": "A", ` + rest + `}]}`)
  expect tab.has_text(css(".toast"), "nothing has changed")
    and tab.has_text(css(".toast"), misspelling)
  expect tab.count(css(".step")) == 8
}

test "whichever word of a file is misspelled, other than its prose, the file is refused" {
  set_time_limit(3m)
  first = Topic {
    name: "a",
    title: "Prose",
    tags: [:wide],
    after: ["b"],
    passages: [Passage { tags: [:shelf], text: "Prose" }],
  }

  file = json.encode(Library { topics: [first, Topic { ..first, name: "b", after: ["a"] }] })
  tab = open_plain()
  pieces: List<Text> = file.split('"').list().map(it => "{it}")
  for at in 1..pieces.size by 2 {
    if pieces[at] == "Prose" { continue }
    var spoiled = copy pieces
    spoiled[at] += "x"
    open_file(tab, spoiled.join(`"`))
    expect (spoiled[at], tab.is_disabled("Undo")) is (_, true)
  }

  open_file(tab, file)
  expect tab.is_enabled("Undo")
}

test "an empty library gives a draft, and can be undone" {
  set_time_limit(2m)
  tab = open_plain()
  open_file(tab, `{"topics": []}`)
  expect tab.is_visible("No topic has anything to say about this build.")
  expect problems(tab)[0] == "No step fits the worktop."
  expect tab.is_disabled("Print manual")
  tab.click("Undo")
  expect tab.is_enabled("Print manual")
}
