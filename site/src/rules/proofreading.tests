import ./helpers { draft_of, topic }
import ./library { Topic }
import ./manual
import ./options { Build }

// One topic that fits all of the showroom bench and empties its bag.
fn everything() -> Topic {
  build = Build.showroom()
  fits = Part.all.filter(it => it.is_in(build)).map(it => "[fit {it.key}]")
  bag = Fastener.all.filter(it => it.packed(build) > 0).map(it => "[{it.packed(build)} {it.key}]")
  topic("all", (fits + bag).join(" "), picture: :omitted)
}

fn everything_but(text: Str) -> Topic {
  topic("all", everything().passages[0].text.replace(text, ""))
}

fn faults(topics: [Topic]) -> List<Fault> {
  found = problems(draft_of(topics))
  expect found.is_empty() == (manual.finish(draft_of(topics)) is not none)
  found.map(problem => problem.fault)
}

test "a sound draft has no problems" {
  expect faults([topic("a", "[step all] [figure a] [figure overview] [lamp]"), everything()]) == []
}

test "a reference to a step or figure that isn't there is caught, once" {
  oil = topic("oil", "Oil it.", tags: [:timber])
  expect problems(draft_of([everything(), oil, topic("a", "[step oil] [step oil]")]))
    == [Problem { topic: "a", fault: :vanished(:step("oil")) }]
  expect faults([everything(), topic("a", "[figure all]")]) == [:vanished(:figure("all"))]
  expect faults([everything(), topic("a", "[step overview]")]) == [:vanished(:step("overview"))]
  expect faults([everything(), topic("a", "See step 1.")]) == [:mistake(:typed_number("step 1"))]
}

test "a bracket that has lost its opening is caught" {
  expect faults([everything(), topic("a", "See step all].")]) == [:mistake(:unopened)]
  expect faults([everything(), topic("a", "Add 4 m8-bolt].")])
    == [:mistake(:typed_count("4 m8-bolt")), :mistake(:unopened)]
}

test "a count whose brackets were forgotten is caught" {
  expect faults([everything(), topic("a", "Add 4 m8-bolt.")])
    == [:mistake(:typed_count("4 m8-bolt"))]
}

test "a digit that would change a bracket's number is caught" {
  text = each("Add 1[4 m6-nut].", "Add [4 m6-nut]. See [step all]5.", "[figure overview][4 m6-nut]")
  expect faults([everything_but("[4 m6-nut]"), topic("a", "[cabinet] {text}")]) == [:joined_numbers]
  expect faults([
    everything_but("[4 m6-nut]"),
    topic("a", "In the [cabinet]'s hole 1 ([4 m6-nut]), turn [step all] 90°."),
  ]) == []
}

test "a fastener too many, too few or not in the bag is caught" {
  expect faults([everything(), topic("a", "[cabinet] [1 m6-nut]")]) == [:miscounted(:m6_nut, 5, 4)]
  expect faults([everything_but("[4 m6-nut]")]) == [:miscounted(:m6_nut, 0, 4)]
  expect faults([everything(), topic("a", "[2 lock-pin]")])
    == [:overdrawn(:lock_pin, 2, 0), :miscounted(:lock_pin, 2, 0)]
}

// Two steps that share the bench's 10 wood screws. The second says `text`, and takes `taken`.
fn with_wood_screws(text: Str, taken: Int) -> List<Fault> {
  first = everything().passages[0].text.replace("[10 wood-screw]", "[{10 - taken} wood-screw]")
  faults([topic("all", first), topic("a", text)])
}

test "a step's counts together are held to the parts that it names, each counted once" {
  expect with_wood_screws("[shelf] [power-strip] [8 wood-screw]", 8) == []
  expect with_wood_screws("[6 wood-screw per shelf]", 6) == []
  expect with_wood_screws(
    each(
      "[shelf] [7 wood-screw]",
      "[shelf] [4 wood-screw] [3 wood-screw]",
      "[shelf] [shelf] [6 wood-screw per shelf] [1 wood-screw]",
      "[shelf] [worktop] and the power strip, with [7 wood-screw]",
    ),
    7,
  ) == [:overdrawn(:wood_screw, 7, 6)]
  expect with_wood_screws("[shelf] [shelf] [7 wood-screw per shelf]", 7)
    == [:over_piece_limit(:wood_screw, :shelf, 7, 6), :overdrawn(:wood_screw, 7, 6)]
}

type Pick = Int where 0 <= it < 4
type Counts = List<(Pick, Pick, Pick)> where it.size <= 6

// What the factory packs for one piece. The bench has two of each caster, six runners and one lamp.
const packings: List<(Fastener, Part, Int)> = [
  (:m6_bolt, :brake_caster, 4),
  (:m6_bolt, :plain_caster, 4),
  (:m4_screw, :runner, 3),
  (:m6_bolt, :lamp, 0),
]

test "each step that counts per a part is blamed if the manual's counts come to too many" (
  counts: Counts,
) {
  var topics = List.filled_by(4, at => topic("{at}", "Then"))
  var expected = List<Problem>()
  for (step, packing, more) in counts {
    (fastener, part, packed) = packings[packing]
    topics[step].passages[0].text += " [{1 + more} {fastener.key} per {part.key}] [1 m6-bolt]"
    counted = counts.filter(it => it.1 == packing).sum(it => 1 + it.2)
    if counted > packed {
      expected.push(Problem {
        topic: "{step}",
        fault: :over_piece_limit(fastener, part, counted, packed),
      })
    }
  }

  found = problems(draft_of([everything()] + topics))
    .filter(it => it.fault is :over_piece_limit(_, _, _, _))
  expect found.all(it => expected.has(it)) and expected.all(it => found.has(it))
}

test "a part that's missing, left over or fitted twice is caught" {
  expect faults([
    everything(),
    topic("a", each("[pedal]", "[fit pedal]", "[2 m5-screw per pedal]")),
  ]) == [:not_in_build(:pedal)]
  expect faults([everything(), topic("a", "[fit lamp]")]) == [:fitted_again(:lamp)]
  expect faults([everything_but("[fit lamp]"), topic("a", "[lamp]")])
    == [:overdrawn(:m5_screw, 10, 6), :used_too_soon(:lamp), :never_fitted(:lamp)]
}

test "a count for each of a part is caught if it has to come before that part" {
  screws = topic("screws", "[3 m4-screw per runner]", picture: :omitted)
  rest = everything_but("[18 m4-screw]")
  expect faults([screws, rest]) == []
  expect faults([screws, Topic { ..rest, after: ["screws"] }]) == [:used_too_soon(:runner)]
}

test "steps that wait for each other are caught" {
  var rest = Topic { ..everything_but("[fit lamp]"), after: ["lamp"] }
  rest.passages[0].text = rest.passages[0].text.replace("[10 m5-screw]", "[6 m5-screw]")
  lamp = topic("lamp", "[fit lamp] [upright] [4 m5-screw]")
  expect faults([lamp, rest]) == [:used_too_soon(:upright)]
  expect faults([rest, lamp]) == [:out_of_turn("lamp")]
}

test "a step needs a plain title, and an empty manual isn't finished" {
  expect faults([
    Topic { ..everything(), title: each(" ", "Repeat step 9", "See [step a]", "See step a]") },
  ]) == [:bad_title]
  expect faults([]).size == 16 + 9  // Its kinds of part, and its kinds of fastener.
}

type Link = uses | counts_per | comes_after
type Place = Int where 0 <= it < 4
type Links = List<(Place, Link, Place)> where it.size <= 6

// Whether any numbering of the four steps puts each behind all that it's linked to.
fn can_be_ordered(links: Links) -> Bool {
  List
    .filled_by(256, n => [n % 4, n / 4 % 4, n / 16 % 4, n / 64])
    .any(turns => links.all(((from, _, to)) => from == to or turns[to] < turns[from]))
}

test "a library is finished just when some order of its steps works" (links: Links) {
  set_time_limit(120s)
  keys: List<Text> = ["worktop", "shelf", "pegboard", "lamp"]  // The bench has one of each.

  // Each names the runners, so that it may take their screws.
  var topics = keys.map(key => topic(key, "[fit {key}] [runner]")), spare_screws = 18
  for (from, link, to) in links {
    match link {
      :uses => topics[from].passages[0].text += " [{keys[to]}]"
      :counts_per => {
        topics[from].passages[0].text += " [1 m4-screw per {keys[to]}]"
        spare_screws -= 1
      }
      :comes_after => topics[from].after.push(keys[to])
    }
  }

  topics.push(topic("runner", "[fit runner] [{spare_screws} m4-screw]"))
  var rest = everything_but("[18 m4-screw]").passages[0].text
  for key in keys + ["runner"] { rest = rest.replace("[fit {key}]", "[{key}]") }

  // The factory packs none of those screws for these parts, which only the older styles allow.
  draft = draft_of(topics + [topic("rest", rest)])
  expect (manual.finish(Draft { ..draft, style: :counts_per_piece }) is not none)
    == can_be_ordered(links)
  expect faults(topics + [topic("rest", rest)]).all(it => it is :over_piece_limit(_, _, _, _))
    == can_be_ordered(links)
}
