// The build that's chosen, and its manual. The build is kept in the address, so it can be linked
// to.
import router
import ../rules/callouts { Callouts }
import ../rules/draft { Draft }
import ../rules/manual
import ../rules/options { Build, Choice }
import ../rules/proofreading
import ../rules/steps
import ./source

pub live build = Build.from_code(router.query("model") else "") else Build.showroom()
pub live parsed_topics = steps.parse_library(source.current)
pub live draft = Draft.compose(@parsed_topics, @build)
pub live callouts = Callouts(@draft)
pub live problems = proofreading.problems(@draft)
pub live is_finished = manual.finish(@draft) is not none

// The build that was last seen in the address, and the one before it.
var showing: Build? = none
var previous: Build? = none
pub live previous_draft = @previous.map(build => Draft.compose(@parsed_topics, build))

// This follows the address, since Back and Forward change the build too.
task remember_previous {
  restart on @build

  @previous = replace(edit @showing, @build)
}

pub fn choose(choice: Choice) { show(@build.choosing(choice)) }

pub fn show(chosen: Build) {
  if chosen == @build { return }
  router.replace("?model={chosen.code()}")
}
