// What the writer is looking at.
import ./model
import ./source

pub table Tab | label: Str {
  drawing     | "Drawing"
  passages    | "Passages"
  bag         | "Bag"
  builds      | "All builds"
  editions    | "Editions"
}

pub var tab = Tab.drawing

// The name of the topic that's open in the editor.
pub var editing: Text? = none

// app.css puts the manual beside the workspace from this width on.
const side_by_side = "(min-width: 64rem)"

pub fn show(chosen: Tab) { @tab = chosen }

pub fn open_topic(name: Str) {
  @tab = :passages
  @editing = name
  Window.focus("all-topics")
  if Window.matches_media(side_by_side) and model.step_number(name) is some(number) {
    Window.scroll_into_view("step-{number}")
  }
}

pub fn close_topic() {
  name = @editing.take() else return
  Window.focus(if source.current.topic(name) is none { "new-topic" } else { "open-{name}" })
}
