import ../rules/options { Group }
import ../state/model
import ./last_change { LastChange }

pub view OptionPanel() {
  <aside aria-label="Options">
    <p class="plate">
      <small>"Model"</small><strong id="model">{model.build?.code() else "Unknown"}</strong>
    </p>
    for group in Group.all {
      <fieldset>
        <legend>{group.label}</legend>
        <div class="choices">
          for choice in group.choices() {
            <label>
              <input
                type="radio"
                name={group.name}
                aria-label={choice.label}
                checked={model.build is some(build) and build.has(choice)}
                on.change={model.choose(choice)}
              />
              {choice.short}
            </label>
          }
        </div>
      </fieldset>
    }
    if model.previous_draft is some(before) and model.draft is some(now) {
      <LastChange before={before} now={now}/>
    }
  </aside>
}
