// The passages and editions that several tests use.
import time { Date }
import ../rules/helpers { reworded }
import ../rules/library { Library, Passage, Topic }
import ../rules/sample
import ../rules/style { Style, current_style }
import ./edition { Manuscript }
import ./history { History }

pub fn march(day: Int) -> Date { Date.of(2027, 3, day) else panic("March has no day {day}") }

// Each list of topics is issued in turn, a day apart.
pub fn history_of(editions: [List<Topic>], style: Style = current_style) -> History {
  var issued = History()
  for at, topics in editions {
    manuscript = Manuscript { passages: Library { topics }, style }
    issued.issue(march(at + 1), "Note {at + 1}", manuscript) catch refusal {
      panic("edition {at + 1} was refused")
    }
  }

  issued
}

pub fn at_the_rear() -> List<Topic> { reworded([("runners", "at the back", "at the rear")]) }

// This suits three drawers, and makes drafts of the builds with one or six.
pub fn miscounted() -> List<Topic> {
  reworded([("runners", "[3 m4-screw per runner]", "[18 m4-screw]")])
}

pub fn with_oiled_legs() -> List<Topic> {
  oil = Topic {
    name: "oil",
    title: "Oil the legs",
    tags: [:timber],
    picture: :omitted,
    passages: [Passage { text: "Oil them." }],
  }

  Library { topics: sample.topics() }
    .with_change(:add(oil))
    .with_change(:move("oil", "turn-over")).topics
}
