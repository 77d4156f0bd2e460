import ./helpers { draft_of, topic }
import ./library { Library, Topic }
import ./proofreading

fn reference_numbers(build: Build) -> List<Text> {
  topics = [
    topic(
      "last",
      "[step top] [step oil] [step last] [figure overview] [figure top] [figure oil] [figure last] [figure check] [worktop]",
    ),
    topic("check", "Count.", picture: :omitted),
    topic("oil", "Oil.", tags: [:timber]),
    topic("top", "[fit worktop]"),
  ]
  spans = draft_of(topics, build: build).steps.flat_map(step => step.spans)
  spans.filter_map(span => if span is :reference(_, number) {
    some("{number else 0}")
  } else {
    none
  })
}

test "steps and figures are numbered apart, and renumbered when a step goes" {
  expect reference_numbers(Build.showroom().choosing(:timber)).join(" ") == "3 2 4 1 3 2 4 0"
  expect reference_numbers(Build.showroom()).join(" ") == "2 0 3 1 2 0 3 0"
}

test "fasteners are added up over the steps" {
  draft =
    draft_of([topic("a", "[2 m8-nut] [5 m6-nut] [1 m8-nut]"), topic("b", "[4 m8-nut per rail]")])
  expect draft.fastens(:m8_nut) == 11
}

// The ways for a topic to make no step.
type WayOut = tagged_out | passage_tagged_out | blank
type Place = Int where 0 <= it < 6

// Six topics. For each link, the first topic comes after the second, which may be itself.
data Web { is_present: [Bool; 6], ways_out: [WayOut; 6], links: [(Place, Place); 7] }

fn Web.topics(self) -> List<Topic> {
  List.filled_by(6, at => {
    var made = topic("{at}", "Wipe it.", picture: :omitted)
    made.after = @links.filter(link => link.0 == at).map(link => "{link.1}")
    match @ways_out[at] {
      _ if @is_present[at] => {}
      :tagged_out => made.tags = [:timber]
      :passage_tagged_out => made.passages[0].tags = [:timber]
      :blank => made.passages[0].text = " "
    }

    made
  })
}

fn Web.leads(self, from: Int, to: Int, run: Int) -> Bool {
  @links.any(
    ((first, next)) => first == from
      and (next == to or (run > 0 and not @is_present[next] and @leads(next, to, run - 1)))
  )
}

// The steps in the order that README.md gives, or none if some of them wait for each other.
fn Web.order(self) -> List<Text>? {
  var left = List.filled_by(6, at => at).filter(at => @is_present[at])
  var done = List<Text>()
  while not left.is_empty() {
    next = try left.find_where(at => left.all(other => other == at or not @leads(at, other, 4)))
    done.push("{left.remove(next)}")
  }

  done
}

fn order_of(topics: [Topic]) -> List<Text>? {
  draft = draft_of(topics)
  if proofreading.problems(draft).any(it => it.fault is :out_of_turn(_)) { return none }
  draft.steps.map(step => step.topic)
}

test "a step waits for just those that it comes after, directly or through lacking topics" (
  web: Web,
) {
  expect order_of(web.topics()) == web.order()
}

test "deleting a topic orders the rest as a build that lacks it does" (web: Web, gone: Place) {
  var lacking = copy web
  lacking.is_present[gone] = false
  rest = Library { topics: web.topics() }.with_change(:remove("{gone}"))
  expect order_of(rest.topics) == lacking.order()
  expect rest.unknown_predecessor() is none
}
