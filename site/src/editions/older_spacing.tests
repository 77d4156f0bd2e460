// Editions that were issued when titles and passages were printed as they were typed.
import ../rules/helpers { build_of, reworded }
import ../rules/library { Library, Topic }
import ./cases { history_of, march }
import ./history { History }
import ./revisions
import ./step_changes

// The runners' step has this after "Their", and the lamp's begins with this verb.
fn written(gap: Str, verb: Str) -> List<Topic> {
  reworded([("runners", "Their ", "Their{gap}"), ("lamp", "Hang", verb)])
}

// All the words of the model's latest revision, as a browser runs their spaces together.
fn latest_words(issued: History, code: Str) -> Text {
  build = build_of(code)
  latest = revisions.printing(issued, build, revisions.of(issued, build).size)
    else panic("it's been issued")
  var words = latest.draft.steps
    .flat_map(step => step.spans)
    .filter_map(span => if span is :words(text) { some(text) } else { none })
    .join("|")
  for gap in ["\t", "\n", "\r", "  "] { words = words.replace(gap, " ") }
  words
}

test "older editions keep their revisions, in a file too" {
  set_time_limit(2m)
  older = history_of(
    [
      written("\u{c}", "Hang"),
      written("\u{a0}", "Fix"),
      written(" \u{200b}", "Fix"),
      written("\u{a0} ", "Fix"),
    ],
    style: :counts_per_piece,
  )
  expect older.issued.map(it => it.revised.size) == [864, 288, 648, 648]
  expect History().with_addition(:merge(older.editions())) == (older, none)
  expect latest_words(older, "WB-MS3-0000").contains("Their\u{a0} stops")
}

test "a new edition revises just the models whose latest revision prints otherwise" {
  set_time_limit(5m)
  (first, second) = each(
    (" ", "\t\n"),
    ("\u{c}", "\u{c}"),
    ("\u{a0}", "\u{a0}"),
    ("\u{2003}", "\u{ad} "),
    // The older page took these for the same, so it revised only the benches with a lamp.
    ("\u{c}", " "),
    (" ", "\u{a0}"),
  )
  older = history_of([written(first, "Hang"), written(second, "Fix")], style: :counts_per_piece)
  (newer, _) = older.with_addition(:issue(march(3), "", Library { topics: written(second, "Fix") }))
  plain = history_of([written(" ", "Fix")])
  for code in ["WB-MS0-0000", "WB-MS0-0L00", "WB-MS3-0000", "WB-MS3-0L00"] {
    expect (code, latest_words(newer, code)) == (code, latest_words(plain, code))
    expect revisions.of(newer, build_of(code)).size - revisions.of(older, build_of(code)).size
      == if latest_words(older, code) == latest_words(plain, code) { 0 } else { 1 }
  }
}

fn changed_steps(issued: History, edition: Int, code: Str) -> List<Text> {
  now = issued.manual(edition, build_of(code))
  step_changes.between(revisions.manual_before(issued, edition, now), now)
    .map(it => "{it.kind.label}: {it.title}")
}

test "the steps that are named are those that made the revision" {
  set_time_limit(2m)
  older = history_of([written("\u{c}", "Hang"), written(" ", "Fix")], style: :counts_per_piece)
  (newer, _) = older.with_addition(:issue(march(3), "", Library { topics: written(" ", "Fix") }))
  expect newer.issued.map(it => it.revised.size) == [864, 288, 432]
  expect changed_steps(newer, 2, "WB-MS3-0L00") == ["Changed: Put up the lamp"]
  expect changed_steps(newer, 2, "WB-MS3-0000") == []
  expect changed_steps(newer, 3, "WB-MS3-0L00") == []
  expect changed_steps(newer, 3, "WB-MS3-0000") == ["Changed: Fit the runners"]
}
