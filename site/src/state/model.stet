// The build that's chosen, and its manual. The build and any revision are kept in the address, so
// they can be linked to.
import router
import ../editions/revisions { Printing }
import ../editions/stamp { Stamp }
import ../rules/draft { Draft }
import ../rules/manual
import ../rules/options { Build, Choice }
import ../rules/proofreading
import ../rules/steps { ParsedLibrary }
import ../rules/style { current_style }
import ./archive
import ./source

// The code, just as the address gives it.
pub live code = router.query("model") else ""

// An unknown code has no build, and so no draft.
pub live build = if @code.is_empty() { some(Build.showroom()) } else { Build.from_code(@code) }
pub live revisions = @build.map(chosen => revisions.of(archive.current, chosen)) else []

// The revision, just as the address gives it. With none, the manual is made from the passages.
pub live wanted_revision = router.query("revision") else ""
pub live is_working = @wanted_revision.is_empty()

// An unknown revision has no printing, and so no draft.
pub live recalled =
  printing(@revisions.first_where(it => "{it.number}" == @wanted_revision)?.number)

live latest = printing(@revisions.size)

fn printing(number: Int?) -> Printing? {
  revisions.printing(archive.current, try @build, try number)
}

pub live parsed = ParsedLibrary(source.current, current_style)
pub live working_draft = @build.map(chosen => Draft.compose(@parsed, chosen))
pub live draft = if @is_working { @working_draft } else { @recalled?.draft }
pub live problems = @draft.map(made => proofreading.problems(made)) else []

// Which of a model's manuals is shown.
pub type Version = working | latest_revision | superseded

// What the page has to show for the address. The first three have no manual.
pub type Status =
  | unknown_model
  | looking_for_revision
  | unknown_revision
  | draft(Version)
  | finished(Version)

live version: Version = match @recalled {
  none => :working
  some(it) if it.revision.number < @revisions.size => :superseded
  some(_) => :latest_revision
}

pub live status: Status = match (@build, @draft) {
  (none, _) => :unknown_model
  (some(_), none) => if archive.is_loading { :looking_for_revision } else { :unknown_revision }
  (some(_), some(made)) => if manual.finish(made) is none {
    :draft(@version)
  } else {
    :finished(@version)
  }
}

pub live is_finished = @status is :finished(_)

// A draft has none.
pub live stamp = if @is_finished and @draft is some(made) {
  some(Stamp.of(made, if @is_working { @latest } else { @recalled }))
} else {
  none
}

// What the writer's next choice is a change from.
pub live starting_point = @build else Build.showroom()

// The number of this topic's step, if the manual has one.
pub fn step_number(topic: Str) -> Int? { (try @draft).number_of(:step(topic)) }

// The build that was last seen in the address, and the one before it.
var showing: Build? = none
var previous: Build? = none

pub live previous_draft = if @is_working {
  @previous.map(build => Draft.compose(@parsed, build))
} else {
  none
}

// This follows the address, since Back and Forward change the build too.
task remember_previous {
  restart on @build

  @previous = replace(edit @showing, @build)
}

pub fn choose(choice: Choice) { show(@starting_point.choosing(choice)) }

pub fn show_working_manual() { show(@starting_point) }

// This leaves any revision for the working manual.
pub fn show(chosen: Build) {
  if chosen == @build and @is_working { return }
  router.replace("?model={chosen.code()}")
}
