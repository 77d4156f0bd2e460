import ./draft { Draft }
import ./library { Passage, Picture, Topic }
import ./options { Build, Choice }
import ./steps { ParsedTopic }

pub fn topic(name: Str, text: Str, tags: List<Choice> = [], picture: Picture = :upright) -> Topic {
  Topic { name, title: name, tags, picture, passages: [Passage { text }] }
}

pub fn draft_of(topics: [Topic], build: Build = Build.showroom()) -> Draft {
  Draft.compose(topics.map(it => ParsedTopic(it)), build)
}
