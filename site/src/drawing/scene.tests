import random
import ../rules/helpers { build_of, draft_of }
import ../rules/options
import ../rules/sample

fn expect_clear_callouts(subject: Subject) {
  scene = Scene.of(subject)
  found = scene.balloons
  expect scene.outlines == []
  expect (subject.build.code(), found.map(it => it.part)) == (subject.build.code(), subject.loose)
  for at, one in found {
    expect one.center.distance(one.target) > balloons.radius
    expect found[..at].all(other => one.center.distance(other.center) > 2.0 * balloons.radius)
  }
}

test "in every figure of every build, each loose part is in sight and has a balloon to itself" {
  set_time_limit(5m)
  for build in options.all_builds() {
    expect_clear_callouts(Subject.exploded(build, 1.0))
    draft = draft_of(sample.topics(), build: build)
    for at in 0..draft.steps.size { expect_clear_callouts(Subject.at_step(draft, at)) }
  }
}

// A writer can have a step fit any parts, after any others, and draw it either way up.
test "whatever a step fits, and whichever way up, each of its parts has a callout" (seed: u32) {
  set_time_limit(120s)
  var rng = random.new(seed), build = Build.showroom()
  for group in options.Group.all {
    build = build.choosing(group.choices()[rng.below(group.choices().size)])
  }

  parts = Part.all.filter(part => part.is_in(build))
  loose = parts.filter(_ => rng.below(3) == 0)
  fitted = parts.filter(part => not loose.has(part) and rng.below(5) > 0)
  subject = Subject { build, fitted, loose, is_upside_down: rng.below(2) == 0 }
  scene = Scene.of(subject)
  expect scene.balloons.map(it => it.part) == loose

  // A part that's out of sight is outlined, and one that's plainly in sight isn't.
  for part in loose {
    share = share_in_sight(part, subject)
    expect if scene.outlines.any(it => it.part == part) { share < 0.25 } else { share > 0.0 }
  }
}

// How much of a part can be seen, going by a grid of spots on each side that faces the eye.
fn share_in_sight(part: Part, subject: Subject) -> F64 {
  all = (subject.fitted + subject.loose).flat_map(it => subject.place(it)).map(it => it.solid)
  grid = [0.05, 0.2, 0.35, 0.5, 0.65, 0.8, 0.95]
  var spots = List<Vector>()
  for it in subject.place(part) {
    for a in grid {
      for b in grid {
        spots.extend([it.solid.at(a, b, 1.0), it.solid.at(a, 1.0, b), it.solid.at(1.0, a, b)])
      }
    }
  }

  F64(spots.count(spot => not camera.is_hidden(spot, all))) / F64(spots.size)
}

test "a part that the build lacks has no outline and no callout" {
  scene = Scene.of(Subject { build: Build.showroom(), fitted: [:worktop], loose: [:pedal] })
  expect scene.outlines == [] and scene.balloons == []
}

test "a step's figure has the earlier parts in place, and its own parts loose" {
  subject = Subject.at_step(draft_of(sample.topics()), 2)
  expect subject.fitted == [:worktop, :steel_frame] and subject.loose == [:rail]
  expect subject.is_upside_down
  expect Scene.of(subject).guides.size == 2
}

test "a figure of nothing is empty" {
  expect Scene.of(Subject { build: Build.showroom(), loose: [] }).shapes == []
}

test "the feet are drawn below the worktop, unless the bench is upside down" {
  is_upside_down = each(false, true)
  found = Scene.of(Subject {
    build: Build.showroom().choosing(:no_casters),
    loose: [:worktop, :foot],
    is_upside_down,
  }).balloons

  expect (found[1].target.y < found[0].target.y) == is_upside_down
}

test "a worktop looks the same either way up, until any other part is with it" {
  set_time_limit(120s)
  for code in ["WB-LA6-RLSP", "WB-MS1-CE00", "WB-MT3-0000"] {
    build = build_of(code)
    expect Subject { build, loose: [:worktop] }.looks_the_same_either_way_up()
    expect Subject { build, fitted: [:worktop], loose: [] }.looks_the_same_either_way_up()
    for part in Part.all.filter(it => it.is_in(build) and it != :worktop) {
      for subject in [
        Subject { build, fitted: [:worktop], loose: [part] },
        Subject { build, fitted: [part], loose: [:worktop] },
        Subject { build, fitted: [:worktop, part], loose: [] },
      ] {
        turned = Subject { ..subject, is_upside_down: true }
        expect Scene.of(subject).marks() != Scene.of(turned).marks()
        expect not turned.looks_the_same_either_way_up()
      }
    }
  }
}

test "rails look the same either way up, unless they're on their way to their places" {
  build = Build.showroom()
  expect Subject { build, fitted: [:rail], loose: [] }.looks_the_same_either_way_up()
  expect not Subject { build, loose: [:rail] }.looks_the_same_either_way_up()
}
