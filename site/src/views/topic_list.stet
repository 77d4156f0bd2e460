// All the topics, in the order that the writers prefer.
import extra/sortable { Sortable }
import ../rules/library { Passage, Topic }
import ../rules/options
import ../state/model
import ../state/source
import ../state/workspace

pub view TopicList() {
  <p class="lead">
    "Each topic is a step in the builds that its tags match. Drag them into the order you prefer. A step still waits until its parts are fitted."
  </p>
  <NewTopic/>
  <Sortable
    by_handle_only={true}
    items={source.current.topics}
    id={topic => topic.name}
    name={topic => topic.heading()}
    label="Topics"
    class="topics"
    on.move={source.make(:move(value.id, value.before))}
  >
    view row(topic) { <Row topic={topic}/> }
  </Sortable>
}

view NewTopic() {
  var title = ""

  fn add() {
    name = source.current.free_name(@title)
    source.make(:add(Topic { name, title: @title.trim(), passages: [Passage {}] }))
    workspace.open_topic(name)
    Window.focus("passage-1")
  }

  <form on.submit={add()}>
    <input
      id="new-topic"
      aria-label="New topic's title"
      placeholder="New topic's title"
      value={edit @title}
    />
    <button disabled={@title.is_blank()}>"Add topic"</button>
  </form>
}

view Row(topic: Topic) {
  number = model.step_number(topic.name)

  <div class="topic" class.absent={number is none}>
    <b class="position">
      if number is some(step) { "{step}" } else { "–" }
    </b>
    <button id="open-{topic.name}" class="plain title" on.click={workspace.open_topic(topic.name)}>
      {topic.heading()}
    </button>
    <small class="tags">{options.describe(topic.tags)}</small>
  </div>
}
