// One passage of a topic, with its tags.
import icons { Icon }
import widgets/toasts
import ../rules/library { Passage, Topic }
import ../state/model
import ../state/source
import ./passage_field { PassageField }
import ./pickers { TagPicker }

pub view PassageEditor(topic: Topic, at: Size) {
  fn revise(passage: Passage, field: Text? = none) {
    var revised = copy topic
    revised.passages[at] = passage
    source.make(:revise(revised), field: field)
  }

  fn remove() {
    var revised = copy topic
    _ = revised.passages.remove(at)
    source.make(:revise(revised))
    toasts.show("Removed passage {at + 1}. Undo brings it back.")
  }

  passage = topic.passages.get(at) else return
  is_included =
    model.build is some(build) and build.matches(topic.tags) and build.matches(passage.tags)

  <div class="passage" class.included={is_included}>
    <div class="heading">
      <b>"Passage {at + 1}"</b>
      <small>
        if is_included { "In this build" } else if model.build is not none { "Not in this build" }
      </small>
      // After the first half of a double click, this same button is the next passage's.
      <button
        class="ghost icon small"
        aria-label="Remove passage {at + 1}"
        on.click={if event.click_count < 2 { remove() }}
      >
        <Icon name={icons.x}/>
      </button>
    </div>
    <PassageField
      number={at + 1}
      text={passage.text}
      on.input={revise(Passage { ..passage, text: value }, field: "{topic.name} {at}")}
    />
    <TagPicker
      label="Tags of passage {at + 1}"
      tags={passage.tags}
      when_empty="Add a tag, to keep this passage to some builds"
      on.change={revise(Passage { ..passage, tags: value })}
    />
  </div>
}
