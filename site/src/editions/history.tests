import random
import ../rules/helpers { build_of, redrawn, reworded }
import ../rules/library { Passage, Topic }
import ../rules/notation
import ../rules/options { Choice }
import ../rules/sample
import ./cases { at_the_rear, history_of, march, miscounted, with_oiled_legs }
import ./refusal { Reason }
import ./reprints
import ./revisions { Revision }

fn History.try_issuing(edit self, topics: List<Topic>) {
  @issue(march(9), "", Manuscript.working(Library { topics }))
}

test "every model is revision 1 in edition 1, and the same passages can't be issued again" {
  set_time_limit(2m)
  var issued = history_of([sample.topics()])
  lines = reprints.list(issued, 1).lines()
  expect lines.size == 864 and lines[0] == "WB-LA0-0000,1" and lines[863] == "WB-MT6-RLSP,1"
  expect lines[1..5] == ["WB-LA0-000P,1", "WB-LA0-00S0,1", "WB-LA0-00SP,1", "WB-LA0-0E00,1"]
  expect issued.try_issuing(sample.topics()) fails Refusal { edition: 2, reason: :nothing_differs }
}

test "a revision goes up in just the manuals that differ, even back to older wording" {
  set_time_limit(2m)
  issued = history_of([
    sample.topics(),
    at_the_rear(),
    redrawn(at_the_rear(), "pegboard", :upside_down),
    redrawn(sample.topics(), "pegboard", :upside_down),
  ])
  expect issued.issued.map(it => it.revised.size) == [864, 648, 432, 648]
  expect ["WB-MS3-CLSP", "WB-MS3-0000", "WB-MS0-000P", "WB-MS0-0000"].map(
    code => revisions.of(issued, build_of(code)).size
  ) == [4, 3, 2, 1]
  expect revisions.of(issued, build_of("WB-MS3-0000")) == [
    Revision { number: 1, edition: 1, date: march(1) },
    Revision { number: 2, edition: 2, date: march(2) },
    Revision { number: 3, edition: 4, date: march(4) },
  ]

  // A list stays as it was when its edition was issued.
  expect reprints.list(issued, 2).lines()[..2] == ["WB-LA1-0000,2", "WB-LA1-000P,2"]
  expect reprints.list(issued, 4).lines()[..2] == ["WB-LA1-0000,3", "WB-LA1-000P,4"]
}

test "passages that are written otherwise, but print the same, can't be issued" {
  set_time_limit(2m)
  rewritten =
    reworded([("lamp", "[4 m5-screw]", "[4 m5-screw per lamp]"), ("runners", "Their ", "Their  ")])
  var issued = history_of([sample.topics()])
  expect issued.try_issuing(
    Library { topics: rewritten }.with_change(:move("drawers", "unpack")).topics
  ) fails Refusal { edition: 2, reason: :nothing_differs }
}

test "a count for each piece revises just the manuals that print it" {
  set_time_limit(2m)
  per_arm = reworded([("lamp", "[4 m6-bolt]", "[2 m6-bolt per lamp-arm]")])
  lines = reprints.list(history_of([sample.topics(), per_arm]), 2).lines()
  expect lines.size == 288 and lines.all(line => line[8] == 'L' and line.ends_with(",2"))
}

test "passages can't be issued while any build is a draft" {
  set_time_limit(2m)
  var issued = History()
  expect issued.try_issuing([]) fails Refusal { edition: 1, reason: :drafts(864) }
  issued.try_issuing(sample.topics())
  expect issued.try_issuing(miscounted()) fails Refusal { edition: 2, reason: :drafts(432) }
  expect issued.issued.size == 1
}

test "a step for timber legs revises just the benches that have them" {
  set_time_limit(2m)
  lines = reprints.list(history_of([sample.topics(), with_oiled_legs()]), 2).lines()
  expect lines.size == 288 and lines.all(line => line[4] == 'T' and line.ends_with(",2"))
}

test "a file adds the editions beyond ours, with the revisions that they had" {
  set_time_limit(2m)
  theirs = history_of([sample.topics(), at_the_rear(), with_oiled_legs()])
  for shared in 0..=3 {
    ours = History { issued: theirs.issued[..shared] }
    expect ours.with_addition(:merge(theirs.editions())) == (theirs, none)
    expect theirs.with_addition(:merge(ours.editions())) == (theirs, none)
  }
}

test "a file adds nothing if an edition differs from ours, or couldn't have been issued" {
  set_time_limit(2m)
  [first, second, third] = history_of([sample.topics(), at_the_rear(), with_oiled_legs()])
      .editions()
    else panic("there are three")
  ours = history_of([sample.topics()])
  respaced = Library { topics: reworded([("runners", "Their ", "Their  ")]) }
  refused: List<(List<Edition>, Int, Reason)> = [
    ([Edition { ..first, note: "Other" }, second], 1, :not_ours),
    ([Edition { ..first, date: march(2) }], 1, :not_ours),
    ([Edition { ..first, passages: respaced }], 1, :not_ours),
    ([Edition { ..first, style: :totals_only }], 1, :not_ours),
    ([first, Edition { ..second, style: :totals_only }], 2, :older_style),
    ([first, Edition { ..second, passages: respaced }], 2, :nothing_differs),
    (
      [first, second, Edition { ..third, passages: Library { topics: miscounted() } }],
      3,
      :drafts(432),
    ),
    ([first, third], 3, :out_of_order(2)),
    ([first, second, second], 2, :out_of_order(3)),
    ([second], 2, :out_of_order(1)),
  ]
  for (editions, edition, reason) in refused {
    expect ours.with_addition(:merge(editions)) == (ours, some(Refusal { edition, reason }))
  }
}

test "a file's editions are judged in their own style" {
  set_time_limit(2m)
  per_arm = ("lamp", "[4 m6-bolt]", "[2 m6-bolt per lamp-arm]")
  older = history_of(
    [sample.topics(), reworded([per_arm, ("runners", "back", "rear")])],
    style: :totals_only,
  )
  (theirs, _) = older.with_addition(:issue(march(3), "", older.editions()[1].passages))
  expect theirs.issued.map(it => it.revised.size) == [864, 648, 864]
  expect History().with_addition(:merge(theirs.editions())) == (theirs, none)

  unchanged = Edition { ..older.editions()[1], passages: Library { topics: reworded([per_arm]) } }
  expect History().with_addition(:merge([older.editions()[0], unchanged])).1
    == Refusal { edition: 2, reason: :nothing_differs }
}

fn with_totals(text: Str, build: Build) -> Text {
  var written = ""
  for phrase in notation.phrases_of(text) {
    if phrase.token is :fasten(fastener, count, some(part)) {
      written.add("[{count * part.quantity(build)} {fastener.key}]")
    } else {
      written.add(phrase.written)
    }
  }

  written
}

// The topic with each "per" worked out by hand, in a passage for each count of shelves and drawers.
fn without_per(topic: Topic) -> Topic {
  var passages = List<Passage>()
  for passage in topic.passages {
    if not passage.text.contains(" per ") {
      passages.push(passage)
      continue
    }

    for shelf in [Choice.no_shelf, :shelf] {
      for drawers in [Choice.no_drawers, :one_drawer, :three_drawers, :six_drawers] {
        tags = passage.tags + [shelf, drawers]
        var build = Build.showroom()
        for choice in topic.tags + tags { build = build.choosing(choice) }
        passages.push(Passage { tags, text: with_totals(passage.text, build) })
      }
    }
  }

  Topic { ..topic, passages }
}

test "the new style revises just the manuals that it prints otherwise" {
  set_time_limit(2m)
  topics = sample.topics().map(it => if it.name == "cabinet" { it } else { without_per(it) })
  var issued = history_of([topics], style: :totals_only)
  issued.try_issuing(topics)

  // Only the benches with six drawers have two cabinets.
  lines = reprints.list(issued, 2).lines()
  expect lines.size == 216 and lines.all(line => line[5] == '6' and line.ends_with(",2"))
}

// Edits that a writer can make and take back.
type Toggle = rear | pegboard | oil | per_arm | spacing | miscount

fn topics_with(toggles: [Toggle]) -> List<Topic> {
  var topics = if toggles.has(:oil) { with_oiled_legs() } else { sample.topics() }
  if toggles.has(:pegboard) { topics = redrawn(topics, "pegboard", :upside_down) }
  if toggles.has(:per_arm) {
    edit bolts =
      topics[topics.find_where(it => it.name == "lamp") else panic("it's there")].passages[0].text
    bolts = bolts.replace("[4 m6-bolt]", "[2 m6-bolt per lamp-arm]")
  }

  edit text =
    topics[topics.find_where(it => it.name == "runners") else panic("it's there")].passages[0].text
  if toggles.has(:rear) { text = text.replace("back", "rear") }
  if toggles.has(:spacing) { text = text.replace(" ", "  ") }
  if toggles.has(:miscount) { text = text.replace("[3 ", "[4 ") }
  topics
}

// The slow model knows from a model's code which of the edits its manual shows.
fn shown_in(code: Str, toggles: [Toggle]) -> List<Bool> {
  [
    toggles.has(:rear) and code[5] != '0',
    toggles.has(:pegboard) and code[10] == 'P',
    toggles.has(:oil) and code[4] == 'T',
    toggles.has(:per_arm) and code[8] == 'L',
  ]
}

test "over fifty editions, the revisions and reprint lists agree with a slow model" {
  set_time_limit(5m)
  codes = options.all_builds().map(build => build.code()).sorted()
  var rng = random.new(14), issued = History(), latest: List<Toggle>? = none
  var numbers = Map.of(codes, code => (code, 0)), lists = List<Text>()
  while lists.size < 50 {
    toggles = Toggle.all.filter(it => rng.below(if it == :miscount { 8 } else { 2 }) == 0)
    revised = codes.filter(code => latest.map(it => shown_in(code, it)) != shown_in(code, toggles))
    (longer, refusal) =
      issued.with_addition(:issue(march(1), "", Library { topics: topics_with(toggles) }))
    issued = longer
    if toggles.has(:miscount) {
      expect refusal?.reason == :drafts(648)
    } else if revised.is_empty() {
      expect refusal?.reason == :nothing_differs
    } else {
      expect refusal is none
      for code in revised { numbers.get_or_insert(code, 0) += 1 }
      lists.push(revised.map(code => "{code},{numbers.get(code) else 0}\n").join(""))
      latest = toggles
    }
  }

  expect List.filled_by(50, at => reprints.list(issued, at + 1)) == lists
  for build in options.all_builds() {
    expect revisions.of(issued, build).size == numbers.get(build.code())
  }

  expect json.decode<History>(json.encode(issued)) == issued
}
