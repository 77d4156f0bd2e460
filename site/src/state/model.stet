// The build that's chosen, and its manual. The build is kept in the address, so it can be linked
// to.
import router
import ../editions/history
import ../rules/draft { Draft }
import ../rules/manual
import ../rules/options { Build, Choice }
import ../rules/proofreading
import ../rules/steps
import ./archive
import ./source

// The code, just as the address gives it.
pub live code = router.query("model") else ""

// An unknown code has no build, and so no draft.
pub live build = if @code.is_empty() { some(Build.showroom()) } else { Build.from_code(@code) }
pub live parsed_topics = steps.parse_library(source.current)
pub live draft = @build.map(chosen => Draft.compose(@parsed_topics, chosen))
pub live problems = @draft.map(made => proofreading.problems(made)) else []
pub live is_finished = @draft is some(made) and manual.finish(made) is not none

pub live revisions = @build.map(chosen => archive.current.revisions(chosen)) else []
live latest = if @build is some(chosen) { archive.current.printing(chosen, @revisions.size) } else { none }

// A draft has none.
pub live stamp = if @is_finished { @draft.map(made => history.stamp(made, @latest)) } else { none }

// What the writer's next choice is a change from.
pub live starting_point = @build else Build.showroom()

// The number of this topic's step, if the manual has one.
pub fn step_number(topic: Str) -> Int? { (try @draft).number_of(:step(topic)) }

// The build that was last seen in the address, and the one before it.
var showing: Build? = none
var previous: Build? = none
pub live previous_draft = @previous.map(build => Draft.compose(@parsed_topics, build))

// This follows the address, since Back and Forward change the build too.
task remember_previous {
  restart on @build

  @previous = replace(edit @showing, @build)
}

pub fn choose(choice: Choice) { show(@starting_point.choosing(choice)) }

pub fn show(chosen: Build) {
  if chosen == @build { return }
  router.replace("?model={chosen.code()}")
}
