// The editions that have been issued, and the revisions of each model's manual that they make.
import time { Date }
import ../rules/draft { Draft }
import ../rules/library { Library }
import ../rules/options { Build }
import ../rules/steps
import ./review

pub data Edition { key number: Int, date: Date, note: Text, passages: Library }

// `revised` has the code of each model whose manual differs from the edition before. It's kept so
// that finding a model's revisions takes no manuals to be made.
pub type Issued { pub readonly edition: Edition, pub readonly revised: Set<Text> }

pub type History { pub readonly issued: List<Issued> }

pub type Refusal = drafts(edition: Int, builds: Int) | nothing_differs(edition: Int)

pub fn History.new() -> History { History { issued: [] } }

// The passages of the edition before the one with this number.
pub fn History.passages_before(self, number: Int) -> Library? {
  @issued.get(number - 2)?.edition.passages
}

pub fn History.issue(edit self, date: Date, note: Str, passages: Library) {
  number = @issued.size + 1
  reviewed = review.of_all_builds(passages, @passages_before(number))
  drafts = reviewed.count(((_, standing)) => standing == :draft)
  if drafts > 0 { fail Refusal.drafts(number, drafts) }
  differing = reviewed.filter(((_, standing)) => standing == :differs)
  if differing.is_empty() { fail Refusal.nothing_differs(number) }
  @issued.push(Issued {
    edition: Edition { number, date, note, passages },
    revised: Set.of(differing.map(((build, _)) => build.code())),
  })
}

// One manual of one model, with the number and date of the edition that began it.
pub data Revision { key number: Int, edition: Int, date: Date }

// The model's revisions, oldest first.
pub fn History.revisions(self, build: Build) -> List<Revision> {
  code = build.code()
  var found = List<Revision>()
  for it in @issued {
    if it.revised.has(code) {
      found.push(Revision {
        number: found.size + 1,
        edition: it.edition.number,
        date: it.edition.date,
      })
    }
  }

  found
}

// The build's manual in the edition with this number.
pub fn History.manual(self, edition: Int, build: Build) -> Draft {
  require 1 <= edition <= @issued.size

  Draft.compose(steps.parse_library(@issued[edition - 1].edition.passages), build)
}

// A line for each model that has a new revision in the edition with this number.
pub fn History.reprint_list(self, edition: Int) -> Text {
  require 1 <= edition <= @issued.size

  @issued[edition - 1].revised.keys()
    .sorted()
    .map(code => "{code},{@issued[..edition].count(it => it.revised.has(code))}\n")
    .join("")
}
