import ../rules/helpers { build_of, draft_of, redrawn, reworded }
import ../rules/library { Change, Library, Topic }
import ../rules/sample
import ./cases { at_the_rear, with_oiled_legs }

fn named(
  now: [Topic],
  code: Str = "WB-MS3-CLSP",
  before: List<Topic> = sample.topics(),
) -> List<Text> {
  build = build_of(code)
  between(draft_of(before, build: build), draft_of(now, build: build))
    .map(it => "{it.number} {it.kind.name}{it.was.map(was => " from {was}") else ""}")
}

fn sample_after(change: Change) -> List<Topic> {
  Library { topics: sample.topics() }.with_change(change).topics
}

test "a step with other words is changed, and no other is named" {
  expect named(at_the_rear()) == ["10 changed"] and named(at_the_rear(), code: "WB-MS0-0000") == []
}

test "a new step renumbers those after it, and those that refer to them" {
  expect named(with_oiled_legs(), code: "WB-MT0-0000")
    == ["1 renumbered", "6 renumbered", "7 new", "8 renumbered from 7", "9 renumbered from 8"]
  expect named(sample.topics(), code: "WB-MT0-0000", before: with_oiled_legs())
    == ["1 renumbered", "6 renumbered", "7 renumbered from 8", "8 renumbered from 9", "7 gone"]
}

test "every step of a first manual is new" {
  expect named(sample.topics(), code: "WB-MS0-0000", before: [])
    == List.filled_by(8, at => "{at + 1} new")
}

test "a figure that's turned or dropped is a change, and renumbers the later ones" {
  expect named(redrawn(sample.topics(), "pegboard", :upside_down)) == ["13 changed"]
  expect named(redrawn(sample.topics(), "pegboard", :omitted))
    == ["13 changed", "14 renumbered", "15 renumbered", "16 renumbered", "17 renumbered"]
}

test "steps that swap places are changed if their figures then show other parts" {
  swapped = sample_after(:move("power", "pegboard"))
  expect named(swapped) == [
    "13 changed from 14", "14 changed from 13", "15 renumbered", "16 renumbered", "17 renumbered",
  ]
}

test "bag letters that move only renumber the other steps that have them" {
  swapped = reworded([
    ("rails", "[4 m8-washer per rail] and [4 m8-nut per rail]", "[8 m8-nut] and [8 m8-washer]"),
  ])
  expect named(swapped, code: "WB-MS0-0000") == ["3 changed", "4 renumbered"]
}

test "a count, or a reference that leads somewhere else, isn't just renumbered" {
  expect named(reworded([("drawers", "[step runners]", "[step cabinet]")])) == ["11 changed"]
  expect named(reworded([("lamp", "[figure power]", "[figure overview]")])) == ["15 changed"]
  expect named(reworded([("shelf", "[6 wood-screw]", "[5 wood-screw]")])) == ["8 changed"]
  expect named(sample_after(:remove("final-check")), code: "WB-MS0-0000") == ["6 changed", "8 gone"]
}

fn with_pegboard_called(name: Str, title: Str) -> List<Topic> {
  sample.topics().map(it => if it.name == "pegboard" { Topic { ..it, name, title } } else { it })
}

test "a step is known again by its topic or its title" {
  expect named(with_pegboard_called("board", "Hang the pegboard")) == []
  expect named(with_pegboard_called("pegboard", "Hang it")) == ["13 changed"]
  expect named(redrawn(with_pegboard_called("board", "Hang the pegboard"), "board", :upside_down))
    == ["13 changed"]
  expect named(with_pegboard_called("board", "Hang it")) == ["13 new", "13 gone"]
}

test "some step is named just when the manuals differ" (edits: List<(u8, u8, u8)>) {
  set_time_limit(2m)
  var topics = sample.topics()
  for (kind, first, second) in edits[..min(edits.size, 3)] {
    (at, other) = (Int(first) % topics.size, Int(second) % topics.size)
    match kind % 5 {
      0 => topics.swap(at, other)
      1 => topics[at].name += "-again"
      2 => topics[at].title = copy topics[other].title
      3 => topics[at].picture = topics[other].picture
      else => _ = topics.remove(at)
    }
  }

  (before, now) = (draft_of(sample.topics()), draft_of(topics))
  found = between(before, now)
  expect found.is_empty() == yardstick.prints_the_same(now, before)
  expect found.count(it => it.kind == :new) - found.count(it => it.kind == :gone)
    == now.steps.size - before.steps.size
}
