import ../rules/helpers { draft_of, redrawn, reworded }
import ../rules/library { Library, Passage, Topic }
import ../rules/proofreading
import ../rules/sample

fn paper_of(topics: [Topic]) -> Paper {
  draft = draft_of(topics)
  expect proofreading.problems(draft) == []
  Yardstick(draft).paper(draft)
}

fn is_as_the_sample(topics: [Topic]) -> Bool { paper_of(topics) == paper_of(sample.topics()) }

fn with_runners(change: fn(Topic) -> Topic) -> List<Topic> {
  sample.topics().map(it => if it.name == "runners" { change(it) } else { it })
}

test "spacing and brackets that print the same make no difference" {
  rewording = each(
    ("runners", "Their ", "Their  "),
    ("runners", "Their ", "Their\n\t"),
    ("runners", "Their ", "Their\u{a0}"),
    ("runners", "Their ", "Their\u{a0}\u{a0}"),
    ("runners", "Fix the", " \n Fix the"),
    ("runners", "back.", "back. \u{a0}\n"),
    ("runners", " [cabinet] ", "  [ cabinet ]  "),
    ("runners", "[3 m4-screw per runner]", "[018 m4-screw] (3 per drawer runner)"),
    ("rails", "[4 m8-washer per rail] and", "[8 m8-washer]  (4 per\u{a0}top rail)\nand"),
    ("cabinet", "[4 m6-bolt per cabinet]", "[4 m6-bolt]"),
  )
  expect reworded([rewording]) != sample.topics() and is_as_the_sample(reworded([rewording]))
}

test "a space beside a bracket counts, unless it's at an end of the paragraph" {
  expect paper_of(reworded([("runners", "Fix the [fit runner]", " [fit runner]  [runner]")]))
    == paper_of(reworded([("runners", "Fix the [fit runner]", "[fit runner] [runner]")]))
  expect paper_of(reworded([("runners", "back.", "[runner] ")]))
    == paper_of(reworded([("runners", "back.", "[runner]")]))
  expect paper_of(reworded([("runners", "back.", "[runner] [runner]")]))
    != paper_of(reworded([("runners", "back.", "[runner][runner]")]))
}

test "a word, a mark, a gap or a reference that prints otherwise is a difference" {
  rewording = each(
    ("runners", "back", "rear"),
    ("runners", "back", "Back"),
    ("runners", "back.", "back"),
    ("runners", "Their ", "Their"),
    ("runners", "the [cabinet]", "the[cabinet]"),
    ("runners", "[cabinet] with", "[cabinet]with"),
    ("runners", "[cabinet]", "drawer cabinet 9"),
    ("runners", "[3 m4-screw per runner]", "[18 m4-screw]"),
    ("lamp", "[4 m6-bolt]", "[2 m6-bolt per lamp-arm]"),
    ("drawers", "[step runners]", "[step cabinet]"),
    ("drawers", "[step runners]", "[figure runners]"),
  )
  expect not is_as_the_sample(reworded([rewording]))
}

fn older(topics: [Topic]) -> Draft { draft_of(topics, style: :counts_per_piece) }

test "a manual that was printed as it was typed differs from a new one by all but plain spacing" {
  (added, is_same) = each(
    (" \t\r\n ", true),
    ("\u{c}", false),
    ("\u{a0}", false),
    ("\u{ad}", false),
    ("\u{200b}", false),
  )
  topics = each(
    reworded([("runners", "Fix", "{added}Fix")]),
    reworded([("runners", " inside", "{added} inside")]),
    reworded([("runners", "back.", "back.{added}")]),
    with_runners(it => Topic { ..it, title: "{added}{it.title}" }),
  )
  expect proofreading.problems(draft_of(topics)) == []
  expect prints_the_same(draft_of(topics), older(topics)) == is_same
}

test "between two older manuals, only a gap that's widened with no-break spaces counts" {
  (gap, is_same) = each(("\u{c}", true), ("\u{a0}", true), ("\u{a0}\u{a0}", false))
  now = older(reworded([("runners", "Their ", "Their{gap}")]))
  expect prints_the_same(now, older(sample.topics())) == is_same
}

test "a count for each piece is the same as its words typed, whatever follows it" {
  rest = each("", " ", "\u{a0}", ".", "  and", "[lamp-arm]", " [lamp-arm]")
  counted = paper_of(reworded([("lamp", "[4 m6-bolt].", "[2 m6-bolt per lamp-arm]{rest}")]))
  expect counted
    == paper_of(reworded([("lamp", "[4 m6-bolt].", "[4 m6-bolt] (2 per lamp arm){rest}")]))
  expect counted != paper_of(reworded([("lamp", "[4 m6-bolt].", "[4 m6-bolt]{rest}")]))
  wrong_part = draft_of(reworded([("lamp", "[4 m6-bolt].", "[2 m6-bolt per upright]{rest}")]))
  expect counted != Yardstick(wrong_part).paper(wrong_part)
}

test "it counts which mention of a part is in bold" {
  expect paper_of(reworded([("runners", "[fit runner]", "[fit runner] or [runner]")]))
    != paper_of(reworded([("runners", "[fit runner]", "[runner] or [fit runner]")]))
}

test "tags, names, blank passages and list order make no difference by themselves" {
  expect is_as_the_sample(with_runners(it => Topic { ..it, tags: [], after: ["legs"] }))
  expect is_as_the_sample(with_runners(it => Topic { ..it, passages: it.passages + [Passage {}] }))
  expect is_as_the_sample(
    Library { topics: sample.topics() }.with_change(:move("drawers", "unpack")).topics
  )
  renamed = reworded([("drawers", "[step runners]", "[step slides]")])
    .map(it => if it.name == "runners" { Topic { ..it, name: "slides" } } else { it })
  expect is_as_the_sample(renamed)
}

test "a title's words count, and so do paragraphs and the order of the steps" {
  expect is_as_the_sample(with_runners(it => Topic { ..it, title: " Fit  the runners " }))
  expect not is_as_the_sample(with_runners(it => Topic { ..it, title: "Fit runners" }))
  expect not is_as_the_sample(with_runners(it => Topic {
    ..it,
    passages: it.passages[0].text.replace(" Their", "|Their")
      .split('|')
      .list()
      .map(text => Passage { text }),
  }))

  expect not is_as_the_sample(
    Library { topics: sample.topics() }.with_change(:move("power", "shelf")).topics
  )
}

test "a figure counts, and so does which way up it is, if that shows" {
  expect not is_as_the_sample(redrawn(sample.topics(), "pegboard", each(:upside_down, :omitted)))
  expect paper_of(redrawn(sample.topics(), "unpack", :upright))
    == paper_of(redrawn(sample.topics(), "unpack", :upside_down))
}
