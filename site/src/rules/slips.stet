// Mistakes that a visitor can plant in the sample library, one for each rule, to see it caught.
import ./library { Library, Topic }
import ./sample

pub table Slip | label: Str            | topic: Str {
  lost_tag     | "Forget a tag"        | "final-check"
  miscount     | "Miscount screws"     | "runners"
  too_soon     | "Use a part too soon" | "cabinet"
}

pub fn Slip.spoiled_topic(self) -> Topic {
  var topic = Library { topics: sample.topics() }.topic(@topic) else panic("it's not in the sample")
  match self {
    :lost_tag => topic.passages[2].tags = []
    :miscount => topic.passages[0].text =
      topic.passages[0].text.replace("[3 m4-screw per runner]", "[18 m4-screw]")
    :too_soon => topic.passages[1].text += " Check that the [drawer] clear the legs."
  }

  topic
}
