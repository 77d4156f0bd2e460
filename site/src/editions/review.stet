// Sets every build's manual from some passages beside the one from the edition before.
import ../rules/draft { Draft, Style }
import ../rules/library { Library }
import ../rules/options { Build }
import ../rules/proofreading
import ../rules/steps { ParsedTopic }
import ./guarantees
import ./paper { Paper }

// All that an edition's manuals are made from.
pub data Manuscript { passages: Library, style: Style }

// The two are of one build. Most edits leave most drafts alone, and those need no papers.
pub fn prints_the_same(now: Draft, before: Draft) -> Bool {
  claim result == guarantees.is_same_on_paper(now, before)

  is_strict = now.style.is_strict()
  now == before or Paper.of(now, is_strict: is_strict) == Paper.of(before, is_strict: is_strict)
}

// A draft has no manual to print, so it's never the same as an issued one.
pub type Standing = same | differs | draft

// A manuscript that's parsed once for all the builds.
type Parsed { topics: List<ParsedTopic>, style: Style }

fn Parsed.of(manuscript: Manuscript) -> Parsed {
  style = manuscript.style
  Parsed { topics: steps.parse_library(manuscript.passages, style: style), style }
}

fn Parsed.draft(self, build: Build) -> Draft { Draft.compose(@topics, build, style: @style) }

// `before` is none if there's no edition before.
fn standing(build: Build, now: Parsed, before: Parsed?) -> Standing {
  made = now.draft(build)
  if not proofreading.problems(made).is_empty() { return :draft }
  earlier = (before else return :differs).draft(build)
  if prints_the_same(made, earlier) { :same } else { :differs }
}

pub fn of_all_builds(now: Manuscript, before: Manuscript?) -> List<(Build, Standing)> {
  claim result.map(it => it.0) == options.all_builds()
  claim every (build, standing) in result {
    (standing != :draft) == guarantees.is_finished(now, build)
  }

  claim every (build, standing) in result {
    if standing != :draft {
      (standing == :same) == (before is some(earlier) and guarantees.is_same(now, earlier, build))
    }
  }

  parsed = Parsed.of(now)
  earlier = before.map(it => Parsed.of(it))
  options.all_builds().map(build => (build, standing(build, parsed, earlier)))
}
