// What a finished manual says of its revision, on its cover and last line.
import ../rules/draft { Draft }
import ./guarantees
import ./revisions { Printing, Revision }
import ./yardstick

pub type Stamp = issued(Revision) | proof

pub fn Stamp.of(finished: Draft, latest: Printing?) -> Stamp {
  claim (result is :issued(_))
    == (latest is some(it) and guarantees.is_same_on_paper(finished, it.draft))
  claim if result is :issued(revision) { revision == latest?.revision }

  if latest is some(it) and yardstick.prints_the_same(finished, it.draft) {
    :issued(it.revision)
  } else {
    :proof
  }
}

// The date is written in one way, so that it prints the same from any browser.
pub fn Stamp.words(self) -> Text {
  match self {
    :issued(revision) => "Revision {revision.number}, {revision.date}"
    :proof => "Proof, not issued"
  }
}
