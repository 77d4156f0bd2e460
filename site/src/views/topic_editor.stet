// Edits one topic. Each change is saved as it's made, and the manual follows.
import icons { Icon }
import widgets/toasts
import ../rules/library { Passage, Picture, Topic }
import ../state/model
import ../state/source
import ../state/undoing
import ../state/workspace
import ./passage_editor { PassageEditor }
import ./pickers { TagPicker, TopicPicker }

pub view TopicEditor(topic: Topic) {
  fn add_passage() {
    source.make(:revise(Topic { ..topic, passages: topic.passages + [Passage {}] }))
    Window.focus("passage-{topic.passages.size + 1}")
  }

  fn delete() {
    source.make(:remove(topic.name))
    toasts.show("Deleted “{topic.heading()}”. Undo brings it back.")
    workspace.close_topic()
  }

  <div class="editor">
    <div class="row">
      <button id="all-topics" class="ghost small" on.click={workspace.close_topic()}>
        <Icon name={icons.arrow_left}/>"All topics"
      </button>
      if model.step_number(topic.name) is some(number) {
        <a class="badge primary" href="#step-{number}">"Step {number} in this build"</a>
      } else if model.draft is not none {
        <span class="badge">"No step in this build"</span>
      }
      <button class="ghost small end" on.click={delete()}>
        <Icon name={icons.trash_2}/>"Delete topic"
      </button>
    </div>
    <Settings topic={topic}/>
    for at in 0..topic.passages.size { <PassageEditor topic={topic} at={at}/> }
    <div>
      <button class="small" on.click={add_passage()}>
        <Icon name={icons.plus}/>"Add a passage"
      </button>
    </div>
    <Notation name={topic.name}/>
  </div>
}

view Settings(topic: Topic) {
  <div class="settings">
    <label for="title">"Title"</label>
    <input
      id="title"
      value={topic.title}
      on.input={source.make(:revise(Topic { ..topic, title: value }), field: "{topic.name} title")}
      on.blur={undoing.stop_typing()}
    />
    <span>"Only for"</span>
    <TagPicker
      label="Only for"
      tags={topic.tags}
      when_empty="Every build"
      on.change={source.make(:revise(Topic { ..topic, tags: value }))}
    />
    <span>"Comes after"</span>
    <TopicPicker
      label="Comes after"
      topics={source.current.topics.filter(other => other.name != topic.name)}
      names={topic.after}
      on.change={source.make(:revise(Topic { ..topic, after: value }))}
    />
    <label for="picture">"Figure"</label>
    <select
      id="picture"
      value={topic.picture}
      on.change={source.make(:revise(Topic { ..topic, picture: value }))}
    >
      for picture in Picture.all { <option value={picture.name}>{picture.label}</option> }
    </select>
  </div>
}

view Notation(name: Str) {
  <dl class="notation">
    <dt>"[fit rail]"</dt><dd>"This step fits the part."</dd>
    <dt>"[rail]"</dt><dd>"It uses the part, so it waits until that's fitted."</dd>
    <dt>"[4 m8-nut]"</dt><dd>"It takes four from the bag."</dd>
    <dt>"[4 m8-nut per rail]"</dt>
    <dd>
      "It uses the part, takes four for each piece, and prints the total. "
      "With two or more pieces, it adds “(4 per top rail)”."
    </dd>
    <dt>"[step {name}]"</dt><dd>"Refers to this topic's step."</dd>
    <dt>"[figure {name}]"</dt><dd>"Refers to its figure."</dd>
  </dl>
  <p class="lead">
    "Tags of one kind, such as two types of leg, are alternatives. Tags of different kinds must all match."
  </p>
}
