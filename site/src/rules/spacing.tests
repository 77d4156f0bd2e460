import unicode
import ./draft { Draft }
import ./helpers { draft_of, topic }
import ./library { Topic }

// README.md's rule, from Unicode's own tables.
fn is_a_space(letter: Char) -> Bool { letter.is_space() or letter == '\u{2800}' }

fn is_left_out(letter: Char) -> Bool {
  not is_a_space(letter)
    and (unicode.is_default_ignorable(letter)
      or unicode.category(letter) == :control
      or letter is '\u{fff9}'..='\u{fffc}')
}

fn slowly_printed(text: Str) -> Text {
  kept = unicode.split_where(text, letter => is_left_out(letter)).join("")
  unicode.split_where(kept, letter => is_a_space(letter)).filter(it => not it.is_empty()).join(" ")
}

fn letters() -> List<Char> {
  List.filled_by(0x110000, code => code).filter_map(it => Char.of(u32(it)))
}

fn manual_of(text: Str) -> Draft { draft_of([Topic { ..topic("a", text), title: text }]) }

test "every space is an ordinary one, and every other character with no ink is left out" {
  set_time_limit(2m)
  for letter in letters().filter(it => is_a_space(it) or is_left_out(it)) {
    for pattern in ["_", "_Fit_it _ now_", "1_[4_m6-nut]", "[step a]_0", "st_ep_4", "[ra_il]"] {
      text = pattern.replace("_", "{letter}")
      expect manual_of(text) == manual_of(slowly_printed(text))
    }
  }
}

type Scrap = letter | digit | opening | closing | part | space | wide_space | page_break | no_ink

table spelled(scrap: Scrap) -> Str {
  :letter     => "é"
  :digit      => "1"
  :opening    => "["
  :closing    => "]"
  :part       => "rail"
  :space      => " "
  :wide_space => "\u{2003}"
  :page_break => "\u{c}"
  :no_ink     => "\u{ad}"
}

test "a title and a passage make the step that they would if they were typed as they print" (
  scraps: List<Scrap>,
  more: Text,
) {
  text = scraps.map(it => "{spelled(it)}").join("") + more
  expect manual_of(text) == manual_of(slowly_printed(text))
  expect manual_of(text).steps.all(step => step.title == slowly_printed(text))
}

test "every other character is printed as it's typed" {
  set_time_limit(2m)
  expect letters().all(it => is_a_space(it) or is_left_out(it) or tidied("a{it}b") == "a{it}b")
}

test "a topic whose title can't be seen goes by its name" {
  expect Topic { ..topic("oil", ""), title: "\u{ad}" }.heading() == "oil"
}
