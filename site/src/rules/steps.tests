import ./library { Passage }
import ./style { current_style }

fn spans_of(passages: List<Passage>) -> List<Span>? {
  ParsedTopic(Topic { name: "a", title: "A", passages }, current_style)
    .step_for([], Build.showroom())?.spans
}

test "a step has only the passages whose tags match" {
  passages: List<Passage> = [
    Passage { text: "All." },
    Passage { tags: [:timber], text: "Timber." },
    Passage { tags: [:steel], text: "Steel." },
  ]
  expect spans_of(passages) == some([:paragraph, :words("All."), :paragraph, :words("Steel.")])
}

test "a topic makes no step if its tags don't match, or it has nothing to say" {
  timber = Topic { name: "a", title: "A", tags: [:timber], passages: [Passage { text: "Oil it." }] }
  expect ParsedTopic(timber, current_style).step_for([], Build.showroom()) is none
  expect spans_of([Passage { tags: [:timber], text: "Oil it." }, Passage { text: " " }]) is none
}

test "a count for each piece is multiplied by the build's pieces" {
  expect spans_of([Passage { text: "[3 m4-screw per runner]" }])
    == some([:paragraph, :fasten(:m4_screw, 18, :runner)])
  expect spans_of([Passage { text: "[2 m5-screw per pedal]" }])
    == some([:paragraph, :fasten(:m5_screw, 0, :pedal)])
}
