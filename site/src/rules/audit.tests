import ./helpers { parsed_of, topic }
import ./library { Change, Topic }
import ./sample
import ./slips { Slip }

fn audit_after(change: Change) -> Audit {
  changed = Library { topics: sample.topics() }.with_change(change)
  parsed = parsed_of(changed.topics)
  var audit = Audit {}
  for build in options.all_builds() { audit.check(build, parsed, changed) }
  audit
}

fn summary(audit: Audit) -> List<Text> {
  audit.findings.values()
    .map(it => "{it.builds.size}, {options.describe(it.common_tags())}: {it.message}")
}

test "a forgotten tag spoils just the builds without drawers" {
  audit = audit_after(:revise(Slip.lost_tag.spoiled_topic()))
  expect summary(audit) == [
    "216, No drawers: “Check your bench” refers to the step “Slide in each drawer”, which has vanished from the build.",
  ]
  expect audit.findings.values()[0].nearest(Build.showroom())
    == Build.showroom().choosing(:no_drawers)
}

test "a count that suits three drawers is too many for one and too few for six" {
  audit = audit_after(:revise(Slip.miscount.spoiled_topic()))
  expect audit.drafts() == 432
  expect summary(audit) == [
    "216, One drawer: “Fit the runners” takes 18 M4 × 10 screws, and its parts have 6.",
    "216, One drawer: The steps use more M4 × 10 screws than the bag holds.",
    "216, Six drawers: The steps leave M4 × 10 screws in the bag.",
  ]
}

test "a part that can't be fitted in time is traced to the step that uses it" {
  expect summary(audit_after(:revise(Slip.too_soon.spoiled_topic())))
    == ["216, Six drawers: “Hang the drawer housing” uses the drawer before any step can fit it."]
}

test "a build counts once toward problems that read alike" {
  added = topic("x", "[step y] [figure y]", tags: [:timber, :steel, :shelf])
  expect summary(audit_after(:add(added))) == [
    "288, Steel legs or Timber legs + Lower shelf: “x” refers to “y”, but no topic has that name.",
  ]
}

test "two topics with one title are reported apart" {
  twins: List<Topic> = [
    Topic { ..topic("oil", "[sofa]", tags: [:timber]), title: "Protect the legs" },
    Topic { ..topic("wax", "[sofa]", tags: [:steel]), title: "Protect the legs" },
  ]
  audit = audit_after(:replace_all(Library { topics: sample.topics() + twins }))
  expect audit.findings.values()
      .map(it => "{it.topic else ""}: {options.describe(it.common_tags())}")
    == ["wax: Steel legs", "oil: Timber legs"]
}

test "a finding names a topic and a build just when that topic has a problem there" (
  picks: [(Bool, u8, Choice); 4],
) {
  set_time_limit(120s)
  texts: List<Text> = ["Wipe it.", "[sofa]", "[step gone]", "[pedal]"]
  drawn = Library {
    topics: List.filled_by(picks.size, at => {
      (is_titled_alike, text, tag) = picks[at]
      Topic {
        ..topic("{at}", texts[Int(text) % texts.size], tags: [tag], picture: :omitted),
        title: if is_titled_alike { "Alike" } else { "{at}" },
      }
    }),
  }

  parsed = parsed_of(drawn.topics)
  builds = Choice.all.map(choice => Build.showroom().choosing(choice))
  var audit = Audit {}
  for build in builds { audit.check(build, parsed, drawn) }
  for build in builds {
    problems = proofreading.problems(Draft.compose(parsed, build))
    for it in drawn.topics {
      expect audit.findings.any((_, found) => found.topic == it.name and found.builds.has(build))
        == problems.any(problem => problem.topic == it.name)
    }
  }
}
