// What the writer is looking at.

pub table Tab | label: Str {
  drawing     | "Drawing"
  bag         | "Bag"
}

pub var tab = Tab.drawing

pub fn show(chosen: Tab) { @tab = chosen }
