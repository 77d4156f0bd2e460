// What the writer is looking at.

pub table Tab | label: Str {
  drawing     | "Drawing"
  passages    | "Passages"
  bag         | "Bag"
}

pub var tab = Tab.drawing

pub fn show(chosen: Tab) { @tab = chosen }
