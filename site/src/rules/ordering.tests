import ./parts { Part }
import ./steps { Span }

fn step(topic: Str, spans: List<Span>, after: List<Text> = []) -> Step {
  Step { topic, title: topic, after, picture: :upright, spans }
}

fn order_of(steps: List<Step>) -> Text { in_order(steps).map(it => it.topic).join(" ") }

test "a step is held back until its parts are fitted, and the others keep their order" {
  expect order_of([
    step("drawer", [:fit(:drawer), :part(:runner)]),
    step("top", [:fit(:worktop)]),
    step("runner", [:fit(:runner), :part(:runner)]),
    step("oil", []),
  ]) == "top runner drawer oil"
}

test "a step doesn't wait for a part that it fits itself" {
  expect order_of([step("a", [:fit(:rail), :part(:rail)]), step("b", [:fit(:rail)])]) == "a b"
}

test "a step follows the topics that it names, if they're in the build" {
  expect order_of([step("a", [], after: ["b", "gone", "a"]), step("b", [])]) == "b a"
}

test "steps that wait for each other are all kept" {
  expect order_of([step("a", [], after: ["b"]), step("b", [], after: ["a"]), step("c", [])])
    == "c a b"
  expect order_of([]) == ""
}

test "a chain of parts is put right, however it's shuffled" (places: [u8; 6]) {
  chain = List.filled_by(6, at => step("{at}", [:part(Part.all[at]), :fit(Part.all[at + 1])]))
  shuffled = List.filled_by(6, at => at).sorted_by(at => places[at]).map(at => chain[at])
  expect order_of(shuffled) == "0 1 2 3 4 5"
}

// Whether a chain of at most this many "comes after" leads from a step to the goal.
fn leads_to(from: Step, goal: Step, steps: [Step], links: Int) -> Bool {
  from == goal
    or (links > 0
      and steps.any(it => from.after.has(it.topic) and leads_to(it, goal, steps, links - 1)))
}

test "however four steps are linked, only a link in a circle is ever broken" {
  set_time_limit(120s)
  names: List<Text> = ["a", "b", "c", "d"]
  for links in 0..1 << 12 {
    steps = List.filled_by(4, at => {
      ahead = [1, 2, 3].filter(by => (links >> (3 * at + by - 1)) & 1 == 1)
      step(names[at], [], after: ahead.map(by => names[(at + by) % 4]))
    })

    ordered = in_order(steps)
    for at, early in ordered {
      for late in ordered[at + 1..] {
        if early.after.has(late.topic) { expect leads_to(late, early, steps, 3) }
      }
    }
  }
}
