// Decides whether two manuals of one build print the same.
import ../rules/draft { Draft }
import ../rules/style { Matching }
import ./guarantees
import ./paper { Paper, Piece }

pub fn prints_the_same(now: Draft, before: Draft) -> Bool {
  claim result == guarantees.is_same_on_paper(now, before)

  Yardstick(now).finds_alike(now, before)
}

// The way that a manual is compared with earlier ones. It goes by that manual's style and not by
// theirs, so that a file's editions get the revisions that they were issued with.
pub type Yardstick { matching: Matching }

pub fn Yardstick.new(now: Draft) -> Yardstick { Yardstick { matching: now.style.matching } }

// Two of these are equal just when their manuals count as the same.
pub fn Yardstick.paper(self, manual: Draft) -> Paper { evened(Paper.of(manual), @matching) }

// Most edits leave most drafts alone, and those need no papers.
pub fn Yardstick.finds_alike(self, one: Draft, other: Draft) -> Bool {
  one == other or @paper(one) == @paper(other)
}

// The paper, without the spacing that makes no difference.
pub fn evened(take sheet: Paper, matching: Matching) -> Paper {
  for edit step in sheet.steps {
    step.title = spaced(step.title, Place { starts_line: true, ends_line: true }, matching)
    for edit paragraph in step.paragraphs { even_out(edit paragraph, matching) }
  }

  sheet
}

fn even_out(edit paragraph: List<Piece>, matching: Matching) {
  last = paragraph.size - 1
  for at, edit piece in paragraph {
    if edit piece is :words(text) {
      text = spaced(text, Place { starts_line: at == 0, ends_line: at == last }, matching)
    }
  }

  paragraph.retain(piece => piece is not :words(""))
}

// Where some words stand in their title or paragraph.
data Place { starts_line: Bool, ends_line: Bool }

fn spaced(text: Str, place: Place, matching: Matching) -> Text {
  match matching {
    :exact => exactly_spaced(text, place)
    :loose => loosely_spaced(text, place)
  }
}

// A browser prints a run of spaces, tabs and line breaks as one space, and none at either end of a
// line. Any other character may show, as a box or in where a line breaks.
fn exactly_spaced(text: Str, place: Place) -> Text {
  var printed = text.replace("\t", " ").replace("\n", " ").replace("\r", " ")
  while printed.contains("  ") { printed = printed.replace("  ", " ") }
  if place.starts_line and printed.starts_with(" ") { printed = "{printed[1..]}" }
  if place.ends_line and printed.ends_with(" ") { printed.truncate(printed.size - 1) }
  printed
}

const no_break_space = "\u{a0}"

// This also takes a page break or a no-break space for a space.
fn loosely_spaced(text: Str, place: Place) -> Text {
  var printed = text.words().list().join(" ")
  if not place.starts_line and text.trim_start().size < text.size { printed = " {printed}" }
  if text.trim_end().size < text.size and not text.trim().is_empty() { printed.add(" ") }
  printed = printed.replace(no_break_space, " ")
  if place.ends_line { printed.trim_end() } else { printed }
}
