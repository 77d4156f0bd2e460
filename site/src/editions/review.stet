// Sets every build's manual from some passages beside the one from the edition before.
import ../rules/draft { Draft }
import ../rules/library { Library }
import ../rules/options { Build }
import ../rules/proofreading
import ../rules/steps { ParsedTopic }
import ./guarantees
import ./paper { Paper }

// The two are of one build. Most edits leave most drafts alone, and those need no papers.
pub fn prints_the_same(one: Draft, other: Draft) -> Bool {
  claim result == (guarantees.paper_of(one) == guarantees.paper_of(other))

  one == other or Paper.of(one) == Paper.of(other)
}

// A draft has no manual to print, so it's never the same as an issued one.
pub type Standing = same | differs | draft

// `before` is none if there's no edition before.
pub fn standing(build: Build, now: [ParsedTopic], before: List<ParsedTopic>?) -> Standing {
  made = Draft.compose(now, build)
  if not proofreading.problems(made).is_empty() { return :draft }
  earlier = Draft.compose(before else return :differs, build)
  if prints_the_same(made, earlier) { :same } else { :differs }
}

pub fn of_all_builds(now: Library, before: Library?) -> List<(Build, Standing)> {
  claim result.map(it => it.0) == options.all_builds()
  claim every (build, standing) in result {
    (standing != :draft) == guarantees.is_finished(now, build)
  }

  claim every (build, standing) in result {
    if standing != :draft {
      (standing == :same) == (before is some(earlier) and guarantees.is_same(now, earlier, build))
    }
  }

  topics = steps.parse_library(now)
  earlier = before.map(it => steps.parse_library(it))
  options.all_builds().map(build => (build, standing(build, topics, earlier)))
}
