// A field for a passage's text, which offers parts, fasteners and steps after a "[".
import widgets/combobox
import ../rules/completion { Suggestion }
import ../state/source
import ../state/undoing

pub view PassageField(number: Int, text: Str, on.input: Text) {
  var caret = 0
  live bracket = completion.bracket_at(text, @caret)
  live offered = if @bracket is some(open) {
    completion.suggestions(open.typed, source.current)
  } else {
    []
  }

  live list = combobox.choices(@offered, mode: :in_text, on.pick: insert(value))

  fn insert(suggestion: Suggestion) {
    open = copy (@bracket else return)
    start = "{open.before}{suggestion.bracket}"
    on.input("{start}{open.after}")
    Window.place_caret("passage-{number}", start)
  }

  <textarea
    id="passage-{number}"
    aria-label="Passage {number}"
    placeholder="Type [ for a part, a fastener or a step"
    value={text}
    aria-autocomplete="list"
    aria-controls={@list.id}
    aria-activedescendant={@list.active_id}
    on.input={
      @caret = event.selection?.1 else 0
      on.input(value)
      @list.start_over()
    }
    on.keydown={_ = @list.press(event)}
    on.blur={
      @list.close()
      undoing.stop_typing()
    }
  ></textarea>
  <combobox.Listbox list={@list} popup_label="Suggestions">
    view row(suggestion) {
      <code>{suggestion.bracket}</code>" "<small class="muted">{suggestion.meaning}</small>
    }
  </combobox.Listbox>
}
