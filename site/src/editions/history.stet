// The editions that have been issued, and the revisions of each model's manual that they make.
import json { Json }
import time { Date }
import ../rules/draft { Draft }
import ../rules/library { Library }
import ../rules/options { Build }
import ../rules/steps
import ./review { Standing }

pub data Edition { key number: Int, date: Date, note: Text, passages: Library }

// `revised` has the code of each model whose manual differs from the edition before. It's kept so
// that finding a model's revisions takes no manuals to be made.
pub type Issued { pub readonly edition: Edition, pub readonly revised: Set<Text> }

pub type History { pub readonly issued: List<Issued> }

pub Edition is Json
pub Issued is Json
pub History is Json { is_saved = true }

// The last two are only for a file's editions.
pub type Reason = drafts(builds: Int) | nothing_differs | not_ours | out_of_order(in_place_of: Int)
pub data Refusal { edition: Int, reason: Reason }

// This follows "since".
pub fn Refusal.why(self) -> Text {
  match @reason {
    :drafts(builds) => builds.with_noun("build is a draft", "builds are drafts")
    :nothing_differs => "no manual differs from edition {@edition - 1}"
    :not_ours => "it differs from this browser's edition {@edition}"
    :out_of_order(number) => "it stands where edition {number} should"
  }
}

pub fn History.new() -> History { History { issued: [] } }

pub fn History.editions(self) -> List<Edition> { @issued.map(it => it.edition) }

// The passages of the edition before the one with this number.
pub fn History.passages_before(self, number: Int) -> Library? {
  @issued.get(number - 2)?.edition.passages
}

pub fn History.issue(edit self, date: Date, note: Str, passages: Library) {
  number = @issued.size + 1
  reviewed = review.of_all_builds(passages, @passages_before(number))
  drafts = reviewed.count(((_, standing)) => standing == :draft)
  if drafts > 0 { fail Refusal { edition: number, reason: :drafts(drafts) } }
  differing = reviewed.filter(((_, standing)) => standing == :differs)
  if differing.is_empty() { fail Refusal { edition: number, reason: :nothing_differs } }
  @issued.push(Issued {
    edition: Edition { number, date, note, passages },
    revised: Set.of(differing.map(((build, _)) => build.code())),
  })
}

// A file's editions have to be ours as far as ours go. The rest are issued here as they were there.
fn History.merge(edit self, editions: [Edition]) {
  for at, edition in editions {
    if edition.number != at + 1 {
      fail Refusal { edition: edition.number, reason: :out_of_order(at + 1) }
    }

    if at >= @issued.size {
      @issue(edition.date, edition.note, edition.passages)
    } else if edition != @issued[at].edition {
      fail Refusal { edition: edition.number, reason: :not_ours }
    }
  }
}

pub type Addition = issue(Date, note: Text, Library) | merge(List<Edition>)

// The history with this added, or else as it is, with the reason.
pub fn History.after(self, addition: Addition) -> (History, Refusal?) {
  var longer = copy self
  match addition {
    :issue(date, note, passages) => longer.issue(date, note, passages)
    :merge(editions) => longer.merge(editions)
  } catch refusal {
    return (self, refusal)
  }

  (longer, none)
}

// One manual of one model, with the number and date of the edition that began it.
pub data Revision { key number: Int, edition: Int, date: Date }

// The model's revisions, oldest first.
pub fn History.revisions(self, build: Build) -> List<Revision> {
  code = build.code()
  var found = List<Revision>()
  for it in @issued {
    if it.revised.has(code) {
      found.push(Revision {
        number: found.size + 1,
        edition: it.edition.number,
        date: it.edition.date,
      })
    }
  }

  found
}

// The build's manual in the edition with this number.
pub fn History.manual(self, edition: Int, build: Build) -> Draft {
  require 1 <= edition <= @issued.size

  Draft.compose(steps.parse_library(@issued[edition - 1].edition.passages), build)
}

// How each build's manual in the edition with this number stands to the one before.
pub fn History.standings(self, edition: Int) -> List<(Build, Standing)> {
  require 1 <= edition <= @issued.size

  revised = @issued[edition - 1].revised
  options.all_builds()
    .map(build => (build, if revised.has(build.code()) { Standing.differs } else { :same }))
}

// A revision, with its manual as it was issued.
pub data Printing { revision: Revision, draft: Draft }

pub fn History.printing(self, build: Build, number: Int) -> Printing? {
  revision = try @revisions(build).first_where(it => it.number == number)
  Printing { revision, draft: @manual(revision.edition, build) }
}

// What a finished manual says on its cover and last line.
pub type Stamp = issued(Revision) | proof

pub fn stamp(finished: Draft, latest: Printing?) -> Stamp {
  if latest is some(it) and review.prints_the_same(finished, it.draft) {
    :issued(it.revision)
  } else {
    :proof
  }
}

// The date is written in one way, so that it prints the same from any browser.
pub fn Stamp.words(self) -> Text {
  match self {
    :issued(revision) => "Revision {revision.number}, {revision.date}"
    :proof => "Proof, not issued"
  }
}

// A line for each model that has a new revision in the edition with this number.
pub fn History.reprint_list(self, edition: Int) -> Text {
  require 1 <= edition <= @issued.size

  @issued[edition - 1].revised.keys()
    .sorted()
    .map(code => "{code},{@issued[..edition].count(it => it.revised.has(code))}\n")
    .join("")
}
