// Looks up a model's revisions, and their manuals.
import time { Date }
import ../rules/draft { Draft }
import ../rules/options { Build }
import ./guarantees
import ./history { History }
import ./yardstick { Yardstick }

// One manual of one model, with the number and date of the edition that began it.
pub data Revision { key number: Int, edition: Int, date: Date }

// The model's revisions, oldest first.
pub fn of(history: History, build: Build) -> List<Revision> {
  claim result.size == guarantees.revision_in(history.issued, build)
  claim every at, revision in result {
    revision.number == at + 1
      and guarantees.begins(history.issued, revision.edition, build, at + 1)
      and revision.date == history.issued[revision.edition - 1].edition.date
  }

  code = build.code()
  var found = List<Revision>()
  for it in history.issued {
    if it.revised.has(code) {
      found.push(Revision {
        number: found.size + 1,
        edition: it.edition.number,
        date: it.edition.date,
      })
    }
  }

  found
}

// A revision, with its manual as it was issued.
pub data Printing { revision: Revision, draft: Draft }

pub fn printing(history: History, build: Build, number: Int) -> Printing? {
  claim (result is not none) == (1 <= number <= guarantees.revision_in(history.issued, build))
  claim if result is some(it) {
    it.revision.number == number
      and guarantees.begins(history.issued, it.revision.edition, build, number)
      and it.draft == guarantees.draft_of(
        guarantees.manuscript_of(history.issued[it.revision.edition - 1]),
        build,
      )
  }

  revision = try of(history, build).get(number - 1)
  Printing { revision, draft: history.manual(revision.edition, build) }
}

// The manual to set beside `now`, which is in the edition with this number, to name its changes.
pub fn manual_before(history: History, edition: Int, now: Draft) -> Draft {
  revision = of(history, now.build).last_where(it => it.edition < edition)
    else return Draft { build: now.build, steps: [], style: now.style }
  as_revised = history.manual(revision.edition, now.build)

  // Topics may have been renamed since, and steps are easier to know again by their later names.
  as_last_issued = history.manual(edition - 1, now.build)
  if Yardstick(now).finds_alike(as_last_issued, as_revised) { as_last_issued } else { as_revised }
}
