// The editions that have been issued, and the revisions of each model's manual that they make.
import json { Json }
import time { Date }
import ../rules/draft { Draft }
import ../rules/library { Library }
import ../rules/options { Build }
import ../rules/style { Style }
import ./guarantees
import ./review { Manuscript, Standing }
import ./yardstick { Yardstick }

// An edition that was saved with no style is from when there was just one.
pub data Edition {
  key number: Int,
  date: Date,
  note: Text,
  passages: Library,
  style: Style = :totals_only,
}

pub fn Edition.manuscript(self) -> Manuscript { Manuscript { passages: @passages, style: @style } }

// `revised` has the code of each model whose manual differs from its last revision. It's kept so
// that finding a model's revisions takes no manuals to be made.
pub type Issued { pub readonly edition: Edition, pub readonly revised: Set<Text> }

pub type History { pub readonly issued: List<Issued> }
  claim every at, it in @issued { it.edition.number == at + 1 }
  // No edition is ever changed or lost.
  claim every method { (old @issued).is_prefix_of(@issued) }

pub Edition is Json
pub Issued is Json

// A tab that's been open since before there were styles would print every edition in its own, and
// drop the styles when it saved. It can't read a later version, so it leaves the editions alone.
pub History is Json {
  is_saved = true
  version = 2
  fn upgrade(take old: HistoryV1) -> History { History { issued: old.issued } }
}

type HistoryV1 { issued: List<Issued> }
  claim every at, it in @issued { it.edition.number == at + 1 }

pub HistoryV1 is Json

// The last three are only for a file's editions.
pub type Reason =
  | drafts(builds: Int)
  | nothing_differs
  | not_ours
  | out_of_order(in_place_of: Int)
  | older_style

pub data Refusal { edition: Int, reason: Reason }

// This follows "since".
pub fn Refusal.why(self) -> Text {
  match @reason {
    :drafts(builds) => builds.with_noun("build is a draft", "builds are drafts")
    :nothing_differs => "no manual differs from edition {@edition - 1}"
    :not_ours => "it differs from this browser's edition {@edition}"
    :out_of_order(number) => "it stands where edition {number} should"
    :older_style => "it prints in an older style than edition {@edition - 1}"
  }
}

pub fn History.new() -> History { History { issued: [] } }

pub fn History.editions(self) -> List<Edition> { @issued.map(it => it.edition) }

pub fn History.begins_with(self, shorter: History) -> Bool {
  shorter.issued.size <= @issued.size and @issued[..shorter.issued.size] == shorter.issued
}

pub fn History.issue(edit self, date: Date, note: Str, manuscript: Manuscript) {
  claim if fails {
    identical(self, old self)
  } else {
    @issued.size == old @issued.size + 1
      and @issued[@issued.size - 1].edition == Edition {
        number: @issued.size,
        date,
        note,
        passages: manuscript.passages,
        style: manuscript.style,
      }
  }

  claim if succeeds {
    every build in options.all_builds() {
      guarantees.is_well_issued(@issued, @issued.size - 1, build)
    }
  }

  claim if old guarantees.are_well_issued(@issued) { guarantees.are_well_issued(@issued) }

  // Passages are refused only for a reason that's true.
  claim if fails {
    options.all_builds().any(build => not guarantees.is_finished(manuscript, build))
      or options.all_builds().all(build => guarantees.is_as_issued(manuscript, @issued, build))
  }

  number = @issued.size + 1
  reviewed = review.of_all_builds(manuscript, @issued)
  drafts = reviewed.count(((_, standing)) => standing == :draft)
  if drafts > 0 { fail Refusal { edition: number, reason: :drafts(drafts) } }
  differing = reviewed.filter(it => it.1 == :differs).map(it => it.0)
  if differing.is_empty() { fail Refusal { edition: number, reason: :nothing_differs } }
  revised = codes_of(differing)
  prove every build in options.all_builds() {
    differing.has(build) == not guarantees.is_as_issued(manuscript, @issued, build)
  }

  edition = Edition { number, date, note, passages: manuscript.passages, style: manuscript.style }
  @issued.push(Issued { edition, revised })
  prove identical(@issued[..number - 1], old @issued[..])
}

fn codes_of(builds: [Build]) -> Set<Text> {
  claim every build: Build { guarantees.is_listed(build, result) == builds.has(build) }

  codes = builds.map(build => build.code())
  prove every build: Build {
    every other in builds {
      if build.code() returns code {
        if code == other.code() { build == other }
      }
    }
  }

  Set.of(codes)
}

// A file's editions have to be ours as far as ours go. The rest are issued here as they were there.
fn History.merge(edit self, editions: [Edition]) {
  claim if old guarantees.are_well_issued(@issued) { guarantees.are_well_issued(@issued) }
  claim if succeeds {
    @issued.size == max(old @issued.size, editions.size)
      and every at, edition in editions { @issued[at].edition == edition }
  }

  for at, edition in editions {
    if edition.number != at + 1 {
      fail Refusal { edition: edition.number, reason: :out_of_order(at + 1) }
    }

    if at >= @issued.size {
      if @issued.last() is some(latest) and edition.style.is_older_than(latest.edition.style) {
        fail Refusal { edition: edition.number, reason: :older_style }
      }

      @issue(edition.date, edition.note, edition.manuscript())
    } else if edition != @issued[at].edition {
      fail Refusal { edition: edition.number, reason: :not_ours }
    }
  }
}

pub type Addition = issue(Date, note: Text, Library) | merge(List<Edition>)

// The history with this added, or else as it is, with the reason.
pub fn History.after(self, addition: Addition) -> (History, Refusal?) {
  claim @issued.is_prefix_of(result.0.issued)
  claim if result.1 is not none { result.0 == self }
  claim if result.1 is none and addition is :issue(_, _, _) {
    result.0.issued.last()?.edition.style == :strict
  }

  claim if result.1 is none and addition is :merge(editions) {
    every at, edition in editions { result.0.issued.get(at)?.edition == edition }
  }

  claim if guarantees.are_well_issued(@issued) { guarantees.are_well_issued(result.0.issued) }

  var longer = copy self
  match addition {
    :issue(date, note, passages) => longer.issue(date, note, Manuscript.working(passages))
    :merge(editions) => longer.merge(editions)
  } catch refusal {
    return (self, refusal)
  }

  (longer, none)
}

// One manual of one model, with the number and date of the edition that began it.
pub data Revision { key number: Int, edition: Int, date: Date }

// The model's revisions, oldest first.
pub fn History.revisions(self, build: Build) -> List<Revision> {
  claim result.size == guarantees.revision_in(@issued, build)
  claim every at, revision in result {
    revision.number == at + 1
      and guarantees.begins(@issued, revision.edition, build, at + 1)
      and revision.date == @issued[revision.edition - 1].edition.date
  }

  code = build.code()
  var found = List<Revision>()
  for it in @issued {
    if it.revised.has(code) {
      found.push(Revision {
        number: found.size + 1,
        edition: it.edition.number,
        date: it.edition.date,
      })
    }
  }

  found
}

// The build's manual in the edition with this number.
pub fn History.manual(self, edition: Int, build: Build) -> Draft {
  require 1 <= edition <= @issued.size

  Draft.compose(@issued[edition - 1].edition.manuscript().parsed(), build)
}

// The manual to set beside `now`, which is in the edition with this number, to name its changes.
pub fn History.manual_before(self, edition: Int, now: Draft) -> Draft {
  revision = @revisions(now.build).last_where(it => it.edition < edition)
    else return Draft { build: now.build, steps: [], style: now.style }
  as_revised = @manual(revision.edition, now.build)

  // Topics may have been renamed since, and steps are easier to know again by their later names.
  as_last_issued = @manual(edition - 1, now.build)
  if Yardstick(now).finds_alike(as_last_issued, as_revised) { as_last_issued } else { as_revised }
}

// How each build's manual in the edition with this number stands to the one before.
pub fn History.standings(self, edition: Int) -> List<(Build, Standing)> {
  require 1 <= edition <= @issued.size

  revised = @issued[edition - 1].revised
  options.all_builds()
    .map(build => (build, if revised.has(build.code()) { Standing.differs } else { :same }))
}

// A revision, with its manual as it was issued.
pub data Printing { revision: Revision, draft: Draft }

pub fn History.printing(self, build: Build, number: Int) -> Printing? {
  claim (result is not none) == (1 <= number <= guarantees.revision_in(@issued, build))
  claim if result is some(it) {
    it.revision.number == number
      and guarantees.begins(@issued, it.revision.edition, build, number)
      and it.draft
        == guarantees.draft_of(guarantees.manuscript_of(@issued[it.revision.edition - 1]), build)
  }

  revision = try @revisions(build).get(number - 1)
  Printing { revision, draft: @manual(revision.edition, build) }
}

// What a finished manual says on its cover and last line.
pub type Stamp = issued(Revision) | proof

pub fn stamp(finished: Draft, latest: Printing?) -> Stamp {
  claim (result is :issued(_))
    == (latest is some(it) and guarantees.is_same_on_paper(finished, it.draft))
  claim if result is :issued(revision) { revision == latest?.revision }

  if latest is some(it) and yardstick.prints_the_same(finished, it.draft) {
    :issued(it.revision)
  } else {
    :proof
  }
}

// The date is written in one way, so that it prints the same from any browser.
pub fn Stamp.words(self) -> Text {
  match self {
    :issued(revision) => "Revision {revision.number}, {revision.date}"
    :proof => "Proof, not issued"
  }
}

// A line for each model that has a new revision in the edition with this number.
pub fn History.reprint_list(self, edition: Int) -> Text {
  require 1 <= edition <= @issued.size

  @issued[edition - 1].revised.keys()
    .sorted()
    .map(code => "{code},{@issued[..edition].count(it => it.revised.has(code))}\n")
    .join("")
}
