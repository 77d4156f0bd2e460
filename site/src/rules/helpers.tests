import ./draft { Draft }
import ./library { Library, Passage, Picture, Topic }
import ./notation { Token }
import ./options { Build, Choice }
import ./sample
import ./steps { ParsedLibrary }
import ./style { Style, current_style }

pub fn topic(name: Str, text: Str, tags: List<Choice> = [], picture: Picture = :upright) -> Topic {
  Topic { name, title: name, tags, picture, passages: [Passage { text }] }
}

pub fn tokens_of(text: Str) -> List<Token> { notation.phrases_of(text).map(it => it.token) }

pub fn build_of(code: Str) -> Build { Build.from_code(code) else panic("{code} isn't a build") }

pub fn parsed_of(topics: [Topic], style: Style = current_style) -> ParsedLibrary {
  ParsedLibrary(Library { topics }, style)
}

pub fn draft_of(
  topics: [Topic],
  build: Build = Build.showroom(),
  style: Style = current_style,
) -> Draft {
  Draft.compose(parsed_of(topics, style: style), build)
}

// The sample's topics, with each (topic, words, other words) put into that topic's passages.
pub fn reworded(edits: [(Str, Str, Str)]) -> List<Topic> {
  var topics = sample.topics()
  for (name, from, to) in edits {
    at = topics.find_where(it => it.name == name) else panic("{name} isn't in the sample")
    for edit passage in topics[at].passages { passage.text = passage.text.replace(from, to) }
  }

  topics
}

// These topics, with one's figure drawn another way.
pub fn redrawn(topics: [Topic], name: Str, picture: Picture) -> List<Topic> {
  topics.map(it => if it.name == name { Topic { ..it, picture } } else { it })
}
