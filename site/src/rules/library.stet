// What the writers maintain: one library of topics, from which every build's manual is made.
import ./options { Choice }

pub table Picture | label: Str {
  upright         | "The bench, upright"
  upside_down     | "The bench, upside down"
  omitted         | "No figure"
}

pub data Passage { tags: List<Choice> = [], text: Text = "" }

// A topic becomes one step, in each build that its tags match. References go by `name`, which never
// changes. `after` names the topics that it has to follow for a reason other than their parts.
pub data Topic {
  key name: Text,
  title: Text,
  tags: List<Choice> = [],
  after: List<Text> = [],
  picture: Picture = :upright,
  passages: List<Passage>,
}

// What a reference calls the exploded drawing, which is figure 1 of every manual.
pub const overview = "overview"
