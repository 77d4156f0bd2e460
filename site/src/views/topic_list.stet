// All the topics, in the order that the writers prefer.
import extra/sortable { Sortable }
import ../rules/library { Topic }
import ../rules/options
import ../state/model
import ../state/source

pub view TopicList() {
  <p class="lead">
    "Each topic is a step in the builds that its tags match. Drag them into the order you prefer. A step still waits until its parts are fitted."
  </p>
  <Sortable
    items={source.current.topics}
    id={topic => topic.name}
    name={topic => topic.title}
    label="Topics"
    class="topics"
    on.move={source.make(:move(value.id, value.before))}
  >
    view row(topic) { <Row topic={topic}/> }
  </Sortable>
}

view Row(topic: Topic) {
  number = model.draft.number_of(:step(topic.name))

  <div class="topic" class.absent={number is none}>
    <b class="position">
      if number is some(step) { "{step}" } else { "–" }
    </b>
    <span class="title">{topic.title}</span>
    <small class="tags">{options.describe(topic.tags)}</small>
  </div>
}
