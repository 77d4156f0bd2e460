import random
import ../rules/helpers { draft_of }
import ../rules/options
import ../rules/sample

fn expect_clear_callouts(subject: Subject) {
  found = Scene.of(subject).balloons
  expect (subject.build.code(), found.map(it => it.part)) == (subject.build.code(), subject.loose)
  for at, one in found {
    expect one.center.distance(one.target) > balloons.radius
    expect found[..at].all(other => one.center.distance(other.center) > 2.0 * balloons.radius)
  }
}

test "in every figure of every build, each loose part is in sight and has a balloon to itself" {
  set_time_limit(5m)
  for build in options.all_builds() {
    expect_clear_callouts(Subject.exploded(build, 1.0))
    draft = draft_of(sample.topics(), build: build)
    for at in 0..draft.steps.size { expect_clear_callouts(Subject.at_step(draft, at)) }
  }
}

// A writer can have a step fit any parts, after any others, and draw it either way up.
test "whatever a step fits, and whichever way up, each of its parts has a callout" (seed: u32) {
  set_time_limit(120s)
  var rng = random.new(seed), build = Build.showroom()
  for group in options.Group.all {
    build = build.choosing(group.choices()[rng.below(group.choices().size)])
  }

  parts = Part.all.filter(part => part.is_in(build))
  loose = parts.filter(_ => rng.below(3) == 0)
  fitted = parts.filter(part => not loose.has(part) and rng.below(5) > 0)
  subject = Subject { build, fitted, loose, is_upside_down: rng.below(2) == 0 }
  expect Scene.of(subject).balloons.map(it => it.part) == loose
}

test "a step's figure has the earlier parts in place, and its own parts loose" {
  subject = Subject.at_step(draft_of(sample.topics()), 2)
  expect subject.fitted == [:worktop, :steel_frame] and subject.loose == [:rail]
  expect subject.is_upside_down
  expect Scene.of(subject).guides.size == 2
}

test "a figure of nothing is empty" {
  expect Scene.of(Subject { build: Build.showroom(), loose: [] }).shapes == []
}

test "the feet are drawn below the worktop, unless the bench is upside down" {
  is_upside_down = each(false, true)
  found = Scene.of(Subject {
    build: Build.showroom().choosing(:no_casters),
    loose: [:worktop, :foot],
    is_upside_down,
  }).balloons

  expect (found[1].target.y < found[0].target.y) == is_upside_down
}
