// How the manuals of the working passages, or of an edition, differ from each model's latest
// revision before them. The heading names the edition before, which is when those were the latest.
import worker
import ../editions/edition { Manuscript }
import ../editions/reprints
import ../editions/review { Standing }
import ../editions/revisions
import ../editions/step_changes
import ../rules/draft { Draft }
import ../rules/options { Build }
import ../state/archive
import ../state/model
import ../state/source
import ./build_map { BuildMap, Square }

// The builds are compared only while this is in sight, so typing doesn't pay for it.
pub view WorkingChanges() {
  var standings = List<(Build, Standing)>()
  var is_busy = true
  live number = archive.current.issued.size + 1

  task compare_all_builds {
    restart on source.current, @number

    @is_busy = true
    now = Manuscript.working(source.current)
    before = archive.current.issued
    @standings = await worker.run(() => review.of_all_builds(now, before))
      else review.of_all_builds(now, before)
    @is_busy = false
  }

  <Changes
    subject="Working passages"
    number={@number}
    standings={@standings}
    draft={model.working_draft}
    is_busy={@is_busy}
  />
}

pub view EditionChanges(number: Int) {
  live standings = reprints.standings(archive.current, number)
  live draft = model.build.map(build => archive.current.manual(number, build))

  <Changes subject="Edition {number}" number={number} standings={@standings} draft={@draft}/>
}

fn square(build: Build, standing: Standing) -> Square {
  match standing {
    :same => Square { build, mark: :same, remark: "the same" }
    :differs => Square { build, mark: :differs, remark: "differs" }
    :draft => Square { build, mark: :failing, remark: "a draft" }
  }
}

// `number` is the edition's, or the one that the working passages would get. `draft` is the chosen
// model's.
view Changes(
  subject: Str,
  number: Int,
  standings: List<(Build, Standing)>,
  draft: Draft?,
  is_busy: Bool = false,
) {
  live squares = standings.map(((build, standing)) => square(build, standing))
  live differing = standings.count(((_, standing)) => standing != :same)
  live drafts = standings.count(((_, standing)) => standing == :draft)

  <section aria-label="What differs">
    <h2 id="differences" aria-live="polite">
      "{subject}: "
      if is_busy {
        "comparing every build…"
      } else if number == 1 {
        "all {@differing} manuals are new"
      } else {
        "{@differing.with_noun("manual differs", "manuals differ")} from edition {number - 1}"
      }
      if not is_busy and @drafts > 0 {
        <span class="danger">", and {@drafts.with_noun("is a draft", "are drafts")}"</span>
      }
    </h2>
    <div class.stale={is_busy}>
      <BuildMap squares={@squares} legend="Blue differs, gray is the same, and red is a draft."/>
    </div>
    if draft is some(now) { <Steps number={number} now={now}/> }
  </section>
}

view Steps(number: Int, now: Draft) {
  live changes = step_changes.between(revisions.manual_before(archive.current, number, now), now)

  <h3>"Steps of {now.build.code()}"</h3>
  if @changes.is_empty() { <p class="lead">"No step differs."</p> }
  <ul class="step-changes">
    for at, change in @changes key at {
      <li>
        <span class="badge {change.kind.name}">{change.kind.label}</span>
        " "
        <span>
          "Step {change.number}, {change.title}"
          if change.was is some(was) { " "<small class="muted">"(was {was})"</small> }
        </span>
      </li>
    }
  </ul>
}
