import ./draft { Draft }
import ./helpers { build_of, draft_of, parsed_of, reworded }
import ./library { Library, Topic }
import ./options { Build }
import ./proofreading { Problem }
import ./slips { Slip }
import ./wording

test "every build gets a finished manual" {
  set_time_limit(120s)
  parsed = parsed_of(topics())
  for build in options.all_builds() {
    expect proofreading.problems(Draft.compose(parsed, build)) == []
  }
}

test "however the topics are shuffled, the manual is finished and ends with the check" (
  places: [u8; 21],
  choices: List<Choice>,
) {
  set_time_limit(120s)
  var build = Build.showroom()
  for choice in choices { build = build.choosing(choice) }
  all = topics()
  shuffled = List.filled_by(all.size, at => at).sorted_by(at => places[at]).map(at => all[at])
  draft = draft_of(shuffled, build: build)
  expect proofreading.problems(draft) == []
  expect draft.steps.last()?.topic == "final-check"
}

test "screws that are counted for each runner wait for the runners" {
  var moved = topics()
  for edit topic in moved {
    if topic.name == "runners" {
      topic.passages = [passage("Fix the [fit runner] in the [cabinet].")]
    }
  }

  moved.insert(1, helpers.topic("screws", "Drive in [3 m4-screw per runner].", tags: with_drawers))
  draft = draft_of(moved)
  expect draft.steps[9..12].map(step => step.topic) == ["runners", "screws", "drawers"]
  expect proofreading.problems(draft) == []
}

test "two passages that each fit the stretchers can't both be printed" {
  var spoiled = topics()
  for edit topic in spoiled {
    if topic.name == "stretchers" { topic.passages[0].tags = [] }
  }

  expect proofreading.problems(draft_of(spoiled)) is [problem] and problem.topic == "stretchers"
}

test "a warning that comes before any part is fitted can't have a figure" {
  warning = helpers.topic("safety", "Wear gloves, as in [figure safety].")
  expect proofreading.problems(draft_of([warning] + topics())) is [problem]
    and problem.topic == "safety"
}

test "a circle is blamed on a topic that's in it, even if another is listed first" {
  spoiled = Library { topics: topics() }
    .with_change(:revise(Slip.too_soon.spoiled_topic()))
    .with_change(:move("final-check", "unpack"))
  draft = draft_of(spoiled.topics, build: Build.showroom().choosing(:six_drawers))
  expect proofreading.problems(draft)
    == [Problem { topic: "cabinet", fault: :used_too_soon(:drawer) }]
}

fn complaints(topics: List<Topic>) -> List<Text> {
  proofreading.problems(draft_of(topics)).map(it => wording.explain(it, Library { topics }))
}

test "the runners' screws can't be driven in while unpacking" {
  moved = reworded([
    ("runners", " with [3 m4-screw per runner]", ""),
    ("unpack", "its carton.", "its carton. Drive in [18 m4-screw]."),
  ])
  expect complaints(moved)
    == ["“Unpack and count” takes 18 M4 × 10 screws, and its parts have none."]
}

// This is the limit that README.md gives.
test "a step that names another part may take that part's screws" {
  swapped = reworded([
    ("shelf", "[6 wood-screw]", "[2 wood-screw]"),
    ("power", "[2 wood-screw]", "[6 wood-screw], above the [shelf]"),
  ])
  expect complaints(swapped) == []
}

test "a part can be fitted in one step, and screwed down in a later one that names it" {
  finish = helpers.topic("finish", "Fix the [shelf] with [4 wood-screw].", tags: [:shelf])
  split = [finish] + reworded([("shelf", "[6 wood-screw]", "[2 wood-screw]")])
  expect draft_of(split).number_of(:step("finish")) == 9 and draft_of(split).steps.size == 18
  parsed = parsed_of(split)
  for build in options.all_builds() {
    expect proofreading.problems(Draft.compose(parsed, build)) == []
  }
}

fn step_numbers(topics: [Topic], code: Str, names: [Str]) -> List<Int?> {
  draft = draft_of(topics, build: build_of(code))
  expect proofreading.problems(draft) == []
  names.map(name => draft.number_of(:step(name)))
}

test "the housing waits for the bench to be turned over, with or without a shelf" {
  all = Library { topics: topics() }
  housing = Topic { ..all.topic("cabinet") else panic("it's in the sample"), after: ["shelf"] }
  moved = all.with_change(:revise(housing)).with_change(:move("cabinet", "unpack")).topics
  expect step_numbers(moved, "WB-MS3-0000", ["turn-over", "cabinet"]) == [7, 8]
  expect step_numbers(moved, "WB-MS3-00S0", ["turn-over", "cabinet"]) == [7, 9]
}

test "a topic that comes after the casters takes their place in a build with none" {
  wipe = Topic { ..helpers.topic("wipe", "Wipe it.", picture: :omitted), after: ["casters"] }
  expect step_numbers([wipe] + topics(), "WB-MS0-0000", ["legs", "wipe"]) == [2, 3]
  expect step_numbers([wipe] + topics(), "WB-MA0-0000", ["height", "wipe"]) == [6, 7]
}

test "every build's steps are in the order of the list" {
  set_time_limit(120s)
  parsed = parsed_of(topics())
  for build in options.all_builds() {
    names = Draft.compose(parsed, build).steps.map(step => step.topic)
    expect names == parsed.topics.map(it => it.topic.name).filter(name => names.has(name))
  }
}

fn drafts(topics: List<Topic>) -> Int {
  parsed = parsed_of(topics)
  options.all_builds()
    .count(build => not proofreading.problems(Draft.compose(parsed, build)).is_empty())
}

test "a count for each piece can't be more than the factory packs for one" {
  set_time_limit(120s)
  (name, from, to, expected) = each(
    ("casters", "[16 m6-bolt]", "[8 m6-bolt per brake-caster]", 192),
    (
      "casters",
      "[16 m6-bolt]",
      "[4 m6-bolt per brake-caster] and [4 m6-bolt per brake-caster]",
      192,
    ),
    ("casters", "[16 m6-bolt]", "[4 m6-bolt per brake-caster] and [4 m6-bolt per plain-caster]", 0),
    ("lamp", "[4 m6-bolt]", "[2 m6-bolt per upright]", 288),
    ("lamp", "[4 m6-bolt]", "[4 m6-bolt per lamp]", 288),
    ("lamp", "[4 m6-bolt]", "[2 m6-bolt per lamp-arm]", 0),
  )
  expect drafts(reworded([(name, from, to)])) == expected
}
