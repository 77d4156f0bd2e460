import ./helpers { draft_of, topic }

fn reference_numbers(build: Build) -> List<Text> {
  topics = [
    topic(
      "last",
      "[step top] [step oil] [step last] [figure overview] [figure top] [figure oil] [figure last] [figure check] [worktop]",
    ),
    topic("check", "Count.", picture: :omitted),
    topic("oil", "Oil.", tags: [:timber]),
    topic("top", "[fit worktop]"),
  ]
  spans = draft_of(topics, build: build).steps.flat_map(step => step.spans)
  spans.filter_map(span => if span is :reference(_, number) {
    some("{number else 0}")
  } else {
    none
  })
}

test "steps and figures are numbered apart, and renumbered when a step goes" {
  expect reference_numbers(Build.showroom().choosing(:timber)).join(" ") == "3 2 4 1 3 2 4 0"
  expect reference_numbers(Build.showroom()).join(" ") == "2 0 3 1 2 0 3 0"
}

test "fasteners are added up over the steps" {
  draft =
    draft_of([topic("a", "[2 m8-nut] [5 m6-nut] [1 m8-nut]"), topic("b", "[4 m8-nut per rail]")])
  expect draft.fastens(:m8_nut) == 11
}
