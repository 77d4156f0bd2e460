import ./helpers { draft_of, topic }
import ./library { Topic }
import ./manual
import ./options { Build }

// One topic that fits all of the showroom bench and empties its bag.
fn everything() -> Topic {
  build = Build.showroom()
  fits = Part.all.filter(it => it.is_in(build)).map(it => "[fit {it.key}]")
  bag = Fastener.all.filter(it => it.packed(build) > 0).map(it => "[{it.packed(build)} {it.key}]")
  topic("all", (fits + bag).join(" "), picture: :omitted)
}

fn everything_but(text: Str) -> Topic {
  topic("all", everything().passages[0].text.replace(text, ""))
}

fn faults(topics: [Topic]) -> List<Fault> {
  found = problems(draft_of(topics))
  expect found.is_empty() == (manual.finish(draft_of(topics)) is not none)
  found.map(problem => problem.fault)
}

test "a sound draft has no problems" {
  expect faults([topic("a", "[step all] [figure a] [figure overview] [lamp]"), everything()]) == []
}

test "a reference to a step or figure that isn't there is caught, once" {
  oil = topic("oil", "Oil it.", tags: [:timber])
  expect problems(draft_of([everything(), oil, topic("a", "[step oil] [step oil]")]))
    == [Problem { topic: "a", fault: :vanished(:step("oil")) }]
  expect faults([everything(), topic("a", "[figure all]")]) == [:vanished(:figure("all"))]
  expect faults([everything(), topic("a", "[step overview]")]) == [:vanished(:step("overview"))]
  expect faults([everything(), topic("a", "See step 1.")]) == [:mistake(:typed_number("step 1"))]
}

test "a bracket that has lost its opening is caught" {
  expect faults([everything(), topic("a", "See step all].")]) == [:mistake(:unopened)]
  expect faults([everything(), topic("a", "Add 4 m8-bolt].")])
    == [:mistake(:typed_count("4 m8-bolt")), :mistake(:unopened)]
}

test "a count whose brackets were forgotten is caught" {
  expect faults([everything(), topic("a", "Add 4 m8-bolt.")])
    == [:mistake(:typed_count("4 m8-bolt"))]
}

test "a digit that would change a bracket's number is caught" {
  text = each("Add 1[4 m6-nut].", "Add [4 m6-nut]. See [step all]5.", "[figure overview][4 m6-nut]")
  expect faults([everything_but("[4 m6-nut]"), topic("a", text)]) == [:joined_numbers]
  expect faults([
    everything_but("[4 m6-nut]"),
    topic("a", "In hole 1 ([4 m6-nut]), turn [step all] 90°."),
  ]) == []
}

test "a fastener too many, too few or not in the bag is caught" {
  expect faults([everything(), topic("a", "[1 m6-nut]")]) == [:miscounted(:m6_nut, 5, 4)]
  expect faults([everything_but("[4 m6-nut]")]) == [:miscounted(:m6_nut, 0, 4)]
  expect faults([everything(), topic("a", "[2 lock-pin]")]) == [:miscounted(:lock_pin, 2, 0)]
}

test "a part that's missing, left over or fitted twice is caught" {
  expect faults([
    everything(),
    topic("a", each("[pedal]", "[fit pedal]", "[2 m5-screw per pedal]")),
  ]) == [:not_in_build(:pedal)]
  expect faults([everything(), topic("a", "[fit lamp]")]) == [:fitted_again(:lamp)]
  expect faults([everything_but("[fit lamp]"), topic("a", "[lamp]")])
    == [:used_too_soon(:lamp), :never_fitted(:lamp)]
}

test "a count for each of a part is caught if it has to come before that part" {
  screws = topic("screws", "[3 m4-screw per runner]", picture: :omitted)
  rest = everything_but("[18 m4-screw]")
  expect faults([screws, rest]) == []
  expect faults([screws, Topic { ..rest, after: ["screws"] }]) == [:used_too_soon(:runner)]
}

test "steps that wait for each other are caught" {
  rest = Topic { ..everything_but("[fit lamp]"), after: ["lamp"] }
  lamp = topic("lamp", "[fit lamp] [upright]")
  expect faults([lamp, rest]) == [:used_too_soon(:upright)]
  expect faults([rest, lamp]) == [:out_of_turn("lamp")]
}

test "a step needs a plain title, and an empty manual isn't finished" {
  expect faults([
    Topic { ..everything(), title: each(" ", "Repeat step 9", "See [step a]", "See step a]") },
  ]) == [:bad_title]
  expect faults([]).size == 16 + 9  // Its kinds of part, and its kinds of fastener.
}

type Link = uses | counts_per | comes_after
type Place = Int where 0 <= it < 4
type Links = List<(Place, Link, Place)> where it.size <= 6

// Whether any numbering of the four steps puts each behind all that it's linked to.
fn can_be_ordered(links: Links) -> Bool {
  List
    .filled_by(256, n => [n % 4, n / 4 % 4, n / 16 % 4, n / 64])
    .any(turns => links.all(((from, _, to)) => from == to or turns[to] < turns[from]))
}

test "a library is finished just when some order of its steps works" (links: Links) {
  set_time_limit(120s)
  keys: List<Text> = ["worktop", "shelf", "pegboard", "lamp"]  // The bench has one of each.
  var topics = keys.map(key => topic(key, "[fit {key}]")), spare_screws = 18
  for (from, link, to) in links {
    match link {
      :uses => topics[from].passages[0].text += " [{keys[to]}]"
      :counts_per => {
        topics[from].passages[0].text += " [1 m4-screw per {keys[to]}]"
        spare_screws -= 1
      }
      :comes_after => topics[from].after.push(keys[to])
    }
  }

  var rest = everything().passages[0].text.replace("[18 m4-screw]", "[{spare_screws} m4-screw]")
  for key in keys { rest = rest.replace("[fit {key}]", "") }
  expect faults(topics + [topic("rest", rest)]).is_empty() == can_be_ordered(links)
}
