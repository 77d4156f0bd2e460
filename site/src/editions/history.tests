import ../rules/helpers { redrawn, reworded }
import ../rules/library { Topic }
import ../rules/sample
import ./cases { at_the_rear, build_of, history_of, march, miscounted, with_oiled_legs }

fn History.try_issuing(edit self, topics: List<Topic>) { @issue(march(9), "", Library { topics }) }

test "every model is revision 1 in edition 1, and the same passages can't be issued again" {
  set_time_limit(2m)
  var issued = history_of([sample.topics()])
  lines = issued.reprint_list(1).lines()
  expect lines.size == 864 and lines[0] == "WB-LA0-0000,1" and lines[863] == "WB-MT6-RLSP,1"
  expect lines[1..5] == ["WB-LA0-000P,1", "WB-LA0-00S0,1", "WB-LA0-00SP,1", "WB-LA0-0E00,1"]
  expect issued.try_issuing(sample.topics()) fails Refusal { edition: 2, reason: :nothing_differs }
}

test "a revision goes up in just the manuals that differ, even back to older wording" {
  set_time_limit(2m)
  issued = history_of([
    sample.topics(),
    at_the_rear(),
    redrawn(at_the_rear(), "pegboard", :upside_down),
    redrawn(sample.topics(), "pegboard", :upside_down),
  ])
  expect issued.issued.map(it => it.revised.size) == [864, 648, 432, 648]
  expect ["WB-MS3-CLSP", "WB-MS3-0000", "WB-MS0-000P", "WB-MS0-0000"].map(
    code => issued.revisions(build_of(code)).size
  ) == [4, 3, 2, 1]
  expect issued.revisions(build_of("WB-MS3-0000")) == [
    Revision { number: 1, edition: 1, date: march(1) },
    Revision { number: 2, edition: 2, date: march(2) },
    Revision { number: 3, edition: 4, date: march(4) },
  ]

  // A list stays as it was when its edition was issued.
  expect issued.reprint_list(2).lines()[..2] == ["WB-LA1-0000,2", "WB-LA1-000P,2"]
  expect issued.reprint_list(4).lines()[..2] == ["WB-LA1-0000,3", "WB-LA1-000P,4"]
}

test "passages that are written otherwise, but print the same, can't be issued" {
  set_time_limit(2m)
  rewritten = reworded([
    ("lamp", "[4 m6-bolt]", "[2 m6-bolt per lamp-arm]"),
    ("runners", "Their ", "Their  "),
  ])
  var issued = history_of([sample.topics()])
  expect issued.try_issuing(
    Library { topics: rewritten }.after(:move("drawers", "unpack")).topics
  ) fails Refusal { edition: 2, reason: :nothing_differs }
}

test "passages can't be issued while any build is a draft" {
  set_time_limit(2m)
  var issued = History()
  expect issued.try_issuing([]) fails Refusal { edition: 1, reason: :drafts(864) }
  issued.try_issuing(sample.topics())
  expect issued.try_issuing(miscounted()) fails Refusal { edition: 2, reason: :drafts(432) }
  expect issued.issued.size == 1
}

test "a step for timber legs revises just the benches that have them" {
  set_time_limit(2m)
  lines = history_of([sample.topics(), with_oiled_legs()]).reprint_list(2).lines()
  expect lines.size == 288 and lines.all(line => line[4] == 'T' and line.ends_with(",2"))
}

test "a file adds the editions beyond ours, with the revisions that they had" {
  set_time_limit(2m)
  theirs = history_of([sample.topics(), at_the_rear(), with_oiled_legs()])
  for shared in 0..=3 {
    ours = History { issued: theirs.issued[..shared] }
    expect ours.after(:merge(theirs.editions())) == (theirs, none)
    expect theirs.after(:merge(ours.editions())) == (theirs, none)
  }
}

test "a file adds nothing if an edition differs from ours, or couldn't have been issued" {
  set_time_limit(2m)
  [first, second, third] = history_of([sample.topics(), at_the_rear(), with_oiled_legs()])
      .editions()
    else panic("there are three")
  ours = history_of([sample.topics()])
  respaced = Library { topics: reworded([("runners", "Their ", "Their  ")]) }
  refused: List<(List<Edition>, Int, Reason)> = [
    ([Edition { ..first, note: "Other" }, second], 1, :not_ours),
    ([Edition { ..first, date: march(2) }], 1, :not_ours),
    ([Edition { ..first, passages: respaced }], 1, :not_ours),
    ([first, Edition { ..second, passages: respaced }], 2, :nothing_differs),
    (
      [first, second, Edition { ..third, passages: Library { topics: miscounted() } }],
      3,
      :drafts(432),
    ),
    ([first, third], 3, :out_of_order(2)),
    ([first, second, second], 2, :out_of_order(3)),
    ([second], 2, :out_of_order(1)),
  ]
  for (editions, edition, reason) in refused {
    expect ours.after(:merge(editions)) == (ours, some(Refusal { edition, reason }))
  }
}
