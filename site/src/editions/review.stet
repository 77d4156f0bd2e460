// Sets every build's manual from some passages beside its latest revision.
import ../rules/draft { Draft }
import ../rules/options { Build }
import ../rules/proofreading
import ../rules/steps { ParsedLibrary }
import ./edition { Manuscript }
import ./guarantees
import ./history { Issued }
import ./yardstick

// A draft has no manual to print, so it's never the same as an issued one.
pub type Standing = same | differs | draft

// `before` is none if the build has no revision.
fn standing(build: Build, now: ParsedLibrary, before: ParsedLibrary?) -> Standing {
  made = Draft.compose(now, build)
  if not proofreading.problems(made).is_empty() { return :draft }
  earlier = Draft.compose(before else return :differs, build)
  if yardstick.prints_the_same(made, earlier) { :same } else { :differs }
}

// A revision is printed from the edition that began it. A later one that left it alone may still
// differ from that, by a character that the older styles overlooked.
pub fn of_all_builds(now: Manuscript, before: [Issued]) -> List<(Build, Standing)> {
  claim result.map(it => it.0) == options.all_builds()
  claim every (build, standing) in result {
    (standing != :draft) == guarantees.is_finished(now, build)
  }

  claim every (build, standing) in result {
    if standing != :draft {
      (standing == :same) == guarantees.is_as_issued(now, before, build)
    }
  }

  parsed = now.parsed()

  // Of many editions, few still have a latest revision, and only those are parsed.
  needed = Set.of(options.all_builds().filter_map(build => last_revising(before, build)))
  earlier = List.filled_by(before.size, at => if needed.has(at) {
    some(before[at].edition.manuscript().parsed())
  } else {
    none
  })

  options.all_builds().map(build => {
    at = last_revising(before, build) else return (build, standing(build, parsed, none))
    prove needed.has(at)
    found = standing(build, parsed, earlier[at])
    prove if found != :draft {
      (found == :same) == guarantees.is_same(now, guarantees.manuscript_of(before[at]), build)
    }

    (build, found)
  })
}

// The position of the edition that began the build's latest revision.
fn last_revising(issued: [Issued], build: Build) -> Size? {
  claim every at in 0..issued.size {
    (result == at) == guarantees.begins_the_latest(issued, at, build)
  }

  claim if result is some(at) { at < issued.size }

  code = build.code()
  issued.find_last_where(it => it.revised.has(code))
}
