// Fields for choosing several tags or several topics.
import text_search
import widgets/combobox { MultiSelect, Option }
import ../rules/library { Topic }
import ../rules/options { Choice }

pub view TagPicker(label: Str, tags: List<Choice>, when_empty: Str, on.change: List<Choice>) {
  <Picker
    label={label}
    all={Choice.all.map(choice => Option { value: choice.name, label: choice.label })}
    chosen={tags.map(tag => "{tag.name}")}
    when_empty={when_empty}
    on.change={on.change(value.filter_map(name => Choice.from_name(name)))}
  />
}

pub view TopicPicker(label: Str, topics: List<Topic>, names: List<Text>, on.change: List<Text>) {
  <Picker
    label={label}
    all={topics.map(topic => Option { value: topic.name, label: topic.heading() })}
    chosen={names}
    when_empty="Just the steps that fit its parts"
    on.change={on.change(value)}
  />
}

view Picker(
  label: Str,
  all: List<Option>,
  chosen: List<Text>,
  when_empty: Str,
  on.change: List<Text>,
) {
  var search = ""

  <MultiSelect
    aria-label={label}
    placeholder={if chosen.is_empty() { when_empty } else { "" }}
    chosen={all.filter(option => chosen.has(option.value))}
    options={all.filter(option => text_search.contains(option.label, @search))}
    on.search={@search = value}
    on.change={on.change(value.map(option => option.value))}
  />
}
