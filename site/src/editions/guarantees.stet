// What the editions guarantee to those who print from them. These are stated apart from the code
// that issues, so that one slip can't change both.
import ../rules/draft { Draft }
import ../rules/options { Build }
import ../rules/promises
import ../rules/steps { ParsedLibrary }
import ../rules/style { Matching }
import ./edition { Manuscript }
import ./history { History, Issued }
import ./paper { Paper }
import ./revisions
import ./yardstick

// To a proof, these three are none for a call that doesn't return.
pub fn draft_of(manuscript: Manuscript, build: Build) -> Draft? {
  Draft.compose(ParsedLibrary(manuscript.passages, manuscript.style), build)
}

pub fn paper_of(draft: Draft, matching: Matching) -> Paper? {
  yardstick.evened(Paper.of(draft), matching)
}

pub fn code_of(build: Build) -> Text? { build.code() }

// An edition's manuals are made in the style that it was issued in, whichever is current.
pub spec fn manuscript_of(issued: Issued) -> Manuscript {
  Manuscript { passages: issued.edition.passages, style: issued.edition.style }
}

pub spec fn is_listed(build: Build, codes: Set<Text>) -> Bool {
  code_of(build) is some(code) and codes.has(code)
}

pub spec fn is_finished(manuscript: Manuscript, build: Build) -> Bool {
  draft_of(manuscript, build) is some(made) and promises.is_sound(made.steps, build, made.style)
}

// Two manuals are compared as the later one's style compares them.
pub spec fn is_same_on_paper(now: Draft, before: Draft) -> Bool {
  paper_of(now, now.style.matching) == paper_of(before, now.style.matching)
}

pub spec fn is_same(now: Manuscript, before: Manuscript, build: Build) -> Bool {
  draft_of(now, build) is some(later)
    and draft_of(before, build) is some(earlier)
    and is_same_on_paper(later, earlier)
}

// The build has a revision in these editions, and its latest is the same as this manual.
pub spec fn is_as_issued(manuscript: Manuscript, issued: [Issued], build: Build) -> Bool {
  any began in 0..issued.size {
    begins_the_latest(issued, began, build)
      and is_same(manuscript, manuscript_of(issued[began]), build)
  }
}

pub spec fn begins_the_latest(issued: [Issued], at: Int, build: Build) -> Bool {
  0 <= at < issued.size
    and is_listed(build, issued[at].revised)
    and every later in at + 1..issued.size { not is_listed(build, issued[later].revised) }
}

// The build's manual in the edition at this position is finished, and has a new revision just if
// it's the first, or differs from the revision before.
pub spec fn is_well_issued(issued: [Issued], at: Int, build: Build) -> Bool {
  require 0 <= at < issued.size

  manuscript = manuscript_of(issued[at])
  is_finished(manuscript, build)
    and is_listed(build, issued[at].revised) != is_as_issued(manuscript, issued[..at], build)
}

pub spec fn are_well_issued(issued: [Issued]) -> Bool {
  every at in 0..issued.size {
    every build in options.all_builds() { is_well_issued(issued, at, build) }
  }
}

// The build's revision in the last of these editions.
pub spec fn revision_in(issued: [Issued], build: Build) -> Int {
  issued.count(it => is_listed(build, it.revised))
}

// The edition with this number is the one that began the build's revision.
pub spec fn begins(issued: [Issued], edition: Int, build: Build, revision: Int) -> Bool {
  1 <= edition <= issued.size
    and revision_in(issued[..edition - 1], build) == revision - 1
    and revision_in(issued[..edition], build) == revision
}

proof fn revisions_never_fall(issued: [Issued], build: Build, first: Int, last: Int) {
  require 0 <= first <= last <= issued.size
  claim revision_in(issued[..first], build) <= revision_in(issued[..last], build)
}

// Nobody is handed two different manuals with one code and revision, however many editions lie
// between them.
pub proof fn one_revision_is_one_manual(issued: [Issued], build: Build, first: Int, last: Int) {
  require are_well_issued(issued) and options.all_builds().has(build)
  require 0 <= first <= last < issued.size
  require revision_in(issued[..first + 1], build) == revision_in(issued[..last + 1], build)

  spec are_alike = is_same(manuscript_of(issued[last]), manuscript_of(issued[first]), build)

  // This is the edition that the revision is printed from.
  claim if is_listed(build, issued[first].revised) { are_alike }
  claim if issued[first].edition.style.matching == issued[last].edition.style.matching { are_alike }

  prove every at in first + 1..=last { not is_listed(build, issued[at].revised) } by {
    revisions_never_fall(issued, build, first + 1, at)
    revisions_never_fall(issued, build, at + 1, last + 1)
  }

  prove is_well_issued(issued, first, build) and is_well_issued(issued, last, build)
}

// Nobody who rings about a revision is shown anything but what it was when it was first shown.
pub proof fn revisions_last(before: History, later: History, build: Build, number: Int) {
  require before.issued.is_prefix_of(later.issued)
  claim if revisions.printing(before, build, number) returns some(shown) {
    if revisions.printing(later, build, number) returns again { again == shown }
  }

  prove every first in 1..=before.issued.size {
    every second in 1..=later.issued.size {
      if begins(before.issued, first, build, number)
          and begins(later.issued, second, build, number) {
        first == second
      }
    }
  } by {
    if first < second { revisions_never_fall(later.issued, build, first, second - 1) }

    // The other way round is just the same.
    if second < first { revisions_never_fall(later.issued, build, second, first - 1) }
  }
}
