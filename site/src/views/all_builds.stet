// How the library fares in every build.
import ../rules/audit { Finding, Outcome }
import ../rules/options
import ../rules/slips { Slip }
import ../state/checking
import ../state/model
import ../state/source
import ../state/workspace
import ./build_map { BuildMap, Square }

fn squares(outcomes: [Outcome]) -> List<Square> {
  most_steps = max(1, outcomes.map(outcome => outcome.steps).max() else 1)
  outcomes.map(outcome => Square {
    build: outcome.build,
    mark: if outcome.is_finished { :finished } else { :failing },
    remark: outcome.steps.with_noun("step", "steps"),
    strength: F64(outcome.steps) / F64(most_steps),
  })
}

pub view AllBuilds() {
  live map = squares(checking.latest.outcomes)
  (total, drafts) = (checking.latest.outcomes.size, checking.latest.drafts())

  <h2 id="audit" aria-live="polite">
    if checking.is_busy {
      "Checking every build…"
    } else if drafts == 0 {
      "All {total} builds have a finished manual"
    } else {
      "{drafts} of {total} builds can't be printed"
    }
  </h2>
  <div class="results" class.stale={checking.is_busy}>
    <BuildMap squares={@map} legend="A stronger green has more steps, and red can't be printed."/>
    <ul class="findings">
      for finding in checking.latest.findings.values() key (finding.topic, finding.message) {
        <FindingRow finding={finding}/>
      }
    </ul>
  </div>
  if source.is_sample {
    <p class="lead">
      "To see what gets caught, plant a mistake in the sample passages. Undo takes it back."
    </p>
    <div class="row">
      for slip in Slip.all {
        <button class="small" on.click={source.make(:revise(slip.spoiled_topic()))}>
          {slip.label}
        </button>
      }
    </div>
  }
}

view FindingRow(finding: Finding) {
  live common = options.describe(finding.common_tags())

  fn show_example() {
    model.show(finding.nearest(model.starting_point) else return)
    if finding.topic is some(name) { workspace.open_topic(name) }
  }

  <li>
    <div>
      <p>{finding.message}</p>
      <small>
        "In {finding.builds.size.with_noun("build", "builds")}"
        if not @common.is_empty() { ", all with: {@common}" }
      </small>
    </div>
    <button class="small" on.click={show_example()}>"Show me"</button>
  </li>
}
