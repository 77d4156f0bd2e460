// The editions that have been issued, and the two ways to add more: issuing, and merging a file's.
import json { Json }
import time { Date }
import ../rules/draft { Draft }
import ../rules/library { Library }
import ../rules/options { Build }
import ./edition { Edition, Manuscript }
import ./guarantees
import ./refusal { Refusal }
import ./review

part saved_history

// `revised` has the code of each model whose manual differs from its last revision. It's kept so
// that finding a model's revisions takes no manuals to be made.
pub type Issued { pub readonly edition: Edition, pub readonly revised: Set<Text> }

pub type History { pub readonly issued: List<Issued> }
  claim every at, it in @issued { it.edition.number == at + 1 }
  // No edition is ever changed or lost.
  claim every method { (old @issued).is_prefix_of(@issued) }

pub fn History.new() -> History { History { issued: [] } }

pub fn History.editions(self) -> List<Edition> { @issued.map(it => it.edition) }

pub fn History.begins_with(self, shorter: History) -> Bool {
  shorter.issued.size <= @issued.size and @issued[..shorter.issued.size] == shorter.issued
}

pub fn History.issue(edit self, date: Date, note: Str, manuscript: Manuscript) {
  claim if fails {
    identical(self, old self)
  } else {
    @issued.size == old @issued.size + 1
      and @issued[@issued.size - 1].edition == Edition {
        number: @issued.size,
        date,
        note,
        passages: manuscript.passages,
        style: manuscript.style,
      }
  }

  claim if succeeds {
    every build in options.all_builds() {
      guarantees.is_well_issued(@issued, @issued.size - 1, build)
    }
  }

  claim if old guarantees.are_well_issued(@issued) { guarantees.are_well_issued(@issued) }

  // Passages are refused only for a reason that's true.
  claim if fails {
    options.all_builds().any(build => not guarantees.is_finished(manuscript, build))
      or options.all_builds().all(build => guarantees.is_as_issued(manuscript, @issued, build))
  }

  number = @issued.size + 1
  reviewed = review.of_all_builds(manuscript, @issued)
  drafts = reviewed.count(((_, standing)) => standing == :draft)
  if drafts > 0 { fail Refusal { edition: number, reason: :drafts(drafts) } }
  differing = reviewed.filter(it => it.1 == :differs).map(it => it.0)
  if differing.is_empty() { fail Refusal { edition: number, reason: :nothing_differs } }
  revised = codes_of(differing)
  prove every build in options.all_builds() {
    differing.has(build) == not guarantees.is_as_issued(manuscript, @issued, build)
  }

  edition = Edition { number, date, note, passages: manuscript.passages, style: manuscript.style }
  @issued.push(Issued { edition, revised })
  prove identical(@issued[..number - 1], old @issued[..])
  prove identical(guarantees.manuscript_of(@issued[number - 1]), manuscript)
  prove every build in options.all_builds() {
    guarantees.is_listed(build, @issued[number - 1].revised)
      != guarantees.is_as_issued(manuscript, @issued[..number - 1], build)
  }
}

fn codes_of(builds: [Build]) -> Set<Text> {
  claim every build: Build { guarantees.is_listed(build, result) == builds.has(build) }

  codes = builds.map(build => build.code())
  prove every build: Build {
    every other in builds {
      if build.code() returns code {
        if code == other.code() { build == other }
      }
    }
  }

  Set.of(codes)
}

// A file's editions have to be ours as far as ours go. The rest are issued here as they were there.
fn History.merge(edit self, editions: [Edition]) {
  claim if old guarantees.are_well_issued(@issued) { guarantees.are_well_issued(@issued) }
  claim if succeeds {
    @issued.size == max(old @issued.size, editions.size)
      and every at, edition in editions { @issued[at].edition == edition }
  }

  for at, edition in editions {
    if edition.number != at + 1 {
      fail Refusal { edition: edition.number, reason: :out_of_order(at + 1) }
    }

    if at >= @issued.size {
      if @issued.last() is some(latest) and edition.style.is_older_than(latest.edition.style) {
        fail Refusal { edition: edition.number, reason: :older_style }
      }

      @issue(edition.date, edition.note, edition.manuscript())
    } else if edition != @issued[at].edition {
      fail Refusal { edition: edition.number, reason: :not_ours }
    }
  }
}

pub type Addition = issue(Date, note: Text, Library) | merge(List<Edition>)

// The history with this added, or else as it is, with the reason.
pub fn History.with_addition(self, addition: Addition) -> (History, Refusal?) {
  claim @issued.is_prefix_of(result.0.issued)
  claim if result.1 is not none { result.0 == self }
  claim if result.1 is none and addition is :issue(_, _, _) {
    result.0.issued.last()?.edition.style == :strict
  }

  claim if result.1 is none and addition is :merge(editions) {
    every at, edition in editions { result.0.issued.get(at)?.edition == edition }
  }

  claim if guarantees.are_well_issued(@issued) { guarantees.are_well_issued(result.0.issued) }

  var longer = copy self
  match addition {
    :issue(date, note, passages) => longer.issue(date, note, Manuscript.working(passages))
    :merge(editions) => longer.merge(editions)
  } catch refusal {
    return (self, refusal)
  }

  (longer, none)
}

// The build's manual in the edition with this number.
pub fn History.manual(self, edition: Int, build: Build) -> Draft {
  require 1 <= edition <= @issued.size

  Draft.compose(@issued[edition - 1].edition.manuscript().parsed(), build)
}
