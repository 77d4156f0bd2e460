// The manual, under the proofreader's verdict on it.
import icons { Icon }
import ../rules/proofreading { Problem }
import ../rules/wording
import ../state/model
import ../state/source
import ../state/workspace
import ./sheet { Sheet }

pub view Desk() {
  <div class="desk">
    <Verdict/>
    // The browser's own Print command can't be turned off, so the styles keep a draft off paper.
    <div class="paper" class.draft={not model.is_finished}>
      if model.draft is some(draft) {
        <Sheet draft={draft} stamp={model.stamp} previous={model.previous_draft}/>
      }
      match model.status {
        :unknown_model => <p>
          "There's no manual to show. Check the code in the address, or choose the bench's options."
        </p>
        :unknown_revision => <p>
          "There's no manual to show. The Editions tab lists this model's revisions."
        </p>
        :looking_for_revision | :draft(_) | :finished(_) => {}
      }
    </div>
    if not model.problems.is_empty() {
      <ul class="problems" aria-label="Problems">
        for at, problem in model.problems key at { <ProblemRow problem={problem}/> }
      </ul>
    }
  </div>
}

view Verdict() {
  latest = model.revisions.size
  is_superseded = model.status is :finished(:superseded) | :draft(:superseded)

  <div class="verdict">
    <p role="status" class.finished={model.is_finished} class.superseded={is_superseded}>
      match model.status {
        :finished(:working) => {
          <Icon name={icons.circle_check}/>
          <span><b>"Finished."</b>" References, fasteners and order all check out."</span>
        }
        :finished(:latest_revision) => {
          <Icon name={icons.circle_check}/>
          <span><b>"As issued."</b>" Revision {latest} is the latest."</span>
        }
        :finished(:superseded) => {
          <Icon name={icons.history}/>
          <span>
            <b>"Superseded."</b>
            " This is revision {model.wanted_revision}, and the latest is {latest}."
          </span>
        }
        :draft(_) => {
          <Icon name={icons.triangle_alert}/>
          <span>
            <b>"Draft."</b>
            " {model.problems.size.with_noun("problem", "problems")} to mend before printing."
          </span>
        }
        :unknown_model => {
          <Icon name={icons.triangle_alert}/>
          <span><b>"Unknown model."</b>" This page knows no model “{model.code}”."</span>
        }
        :looking_for_revision => <span>"Looking for the revision…"</span>
        :unknown_revision => {
          <Icon name={icons.triangle_alert}/>
          <span>
            <b>"Unknown revision."</b>
            " This browser knows no revision “{model.wanted_revision}” of this model."
          </span>
        }
      }
    </p>
    if not model.is_working and model.build is not none {
      <button class="small" on.click={model.show_working_manual()}>
        "Back to the working manual"
      </button>
    }
    <button class="primary small" disabled={not model.is_finished} on.click={Window.print()}>
      <Icon name={icons.printer}/>"Print manual"
    </button>
  </div>
}

view ProblemRow(problem: Problem) {
  <li>
    <p>
      {wording.explain(problem, source.current)}
      if wording.tally(problem.fault) is some(tally) { " {tally}" }
    </p>
    if problem.topic is some(name) {
      <button class="small" on.click={workspace.open_topic(name)}>"Open topic"</button>
    } else if problem.fault is :miscounted(_, _, _) {
      <button class="small" on.click={workspace.show(:bag)}>"See tally"</button>
    }
  </li>
}
