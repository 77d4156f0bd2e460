// What the writers maintain: one library of topics, from which every build's manual is made.
import json { Json }
import ./options { Choice }
import ./spacing

pub table Picture | label: Str {
  upright         | "The bench, upright"
  upside_down     | "The bench, upside down"
  omitted         | "No figure"
}

pub data Passage { tags: List<Choice> = [], text: Text = "" }

// A topic becomes one step, in each build that its tags match. References go by `name`, which never
// changes. `after` names the topics that it has to follow for a reason other than their parts.
pub data Topic {
  key name: Text,
  title: Text,
  tags: List<Choice> = [],
  after: List<Text> = [],
  picture: Picture = :upright,
  passages: List<Passage>,
}

// What to call a topic, even while its title is blank.
pub fn Topic.heading(self) -> Text {
  title = spacing.tidied(@title)
  if title.is_empty() { @name } else { title }
}

pub fn Topic.tidied(self) -> Topic {
  Topic {
    ..self,
    title: spacing.tidied(@title),
    passages: @passages.map(it => Passage { ..it, text: spacing.tidied(it.text) }),
  }
}

// What a reference calls the exploded drawing, which is figure 1 of every manual.
pub const overview = "overview"

// The topics are in the order that the writers prefer. A file whose names clash isn't read.
pub data Library { topics: List<Topic> }
  where has_usable_names(topics), "must give each topic a name of its own"

pub Library is Json

fn has_usable_names(topics: [Topic]) -> Bool {
  topics.all(topic => topic.name != overview and topic.name == slug(topic.name))
    and Set.of(topics.map(topic => topic.name)).size == topics.size
}

// Turns "Oil the top!" into "oil-the-top".
fn slug(title: Str) -> Text {
  var plain = ""
  for letter in title.lower_ascii().chars {
    plain.push_char(if letter is 'a'..='z' | '0'..='9' { letter } else { ' ' })
  }

  if plain.is_blank() { "topic" } else { plain.words().list().join("-") }
}

pub fn Library.topic(self, name: Str) -> Topic? { @topics.first_where(topic => topic.name == name) }

// A name that some topic "comes after", but that no topic has.
pub fn Library.unknown_predecessor(self) -> Text? {
  claim (result is none) == every topic in @topics {
    every name in topic.after { @topics.any(it => it.name == name) }
  }

  @topics.flat_map(topic => topic.after).first_where(name => @topic(name) is none)
}

// No step waits for such a name, so these give the same manuals.
pub fn Library.without_unknown_predecessors(self) -> Library {
  claim result.unknown_predecessor() is none

  Library {
    topics: @topics.map(it => Topic {
      ..it,
      after: it.after.filter(name => @topic(name) is not none),
    }),
  }
}

// A name for a new topic with this title.
pub fn Library.free_name(self, title: Str) -> Text {
  var name = slug(title), suffix = 1
  while name == overview or @topic(name) is not none {
    suffix += 1
    name = "{slug(title)}-{suffix}"
  }

  name
}

// What a topic comes after once another is deleted: in that one's place, what that one came after.
fn Library.predecessors_without(self, topic: Topic, deleted: Str) -> List<Text> {
  if not topic.after.has(deleted) { return topic.after }
  passed_on = @topic(deleted)?.after else []
  inherited = @topics
    .map(it => it.name)
    .filter(name => passed_on.has(name) and name != topic.name and not topic.after.has(name))
  (topic.after + inherited).filter(name => name != deleted)
}

pub type Change =
  | add(Topic)
  | revise(Topic)
  | remove(name: Text)
  | move(name: Text, before: Text?)
  | replace_all(Library)

// The library with this change made. Another tab may have added or removed the topic meanwhile, and
// then the change does nothing.
pub fn Library.with_change(self, change: Change) -> Library {
  var topics = @topics
  match change {
    :add(topic) => if @topic(topic.name) is none { topics.push(topic) }
    :revise(topic) => for edit it in topics {
      if it.name == topic.name { it = topic }
    }
    :remove(name) => {
      topics.retain(it => it.name != name)
      for edit it in topics { it.after = @predecessors_without(it, name) }
    }
    :move(name, before) => if topics.find_where(it => it.name == name) is some(from) {
      moved = topics.remove(from)
      topics.insert(topics.find_where(it => it.name == before) else topics.size, moved)
    }
    :replace_all(other) => return other
  }

  Library { topics }
}
