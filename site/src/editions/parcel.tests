import ../rules/helpers { draft_of, topic }
import ../rules/library { Topic }
import ../rules/options { Choice }
import ./cases { march }
import ./yardstick

fn small() -> Parcel {
  passages = Library { topics: [topic("a", "Say “hi”, {"\""} and\n[rail].", tags: [:wide])] }
  Parcel {
    passages,
    editions: List.filled_by(2, at => Edition {
      number: at + 1,
      date: march(1),
      note: "é \\",
      passages,
    }),
  }
}

test "a file reads back as it was written" { expect Parcel.read(small().write()) == small() }

test "a file from before there were editions has none" {
  expect Parcel.read(json.pretty(json.encode(small().passages)))
    == Parcel { ..small(), editions: [] }
}

test "a damaged edition is named" {
  (from, to) = each(
    (`"note"`, `"notes"`),
    (`"2027-03-01"`, `"2027-02-30"`),
    (`"number": 2`, `"number": "two"`),
    (`"name": "a"`, `"name": "overview"`),
    (`"tags"`, `"tag"`),
  )
  (before, some(after)) = small().write().cut_text(`"number": 2`) else panic("it has an edition 2")
  expect Parcel.read(before + (`"number": 2` + after).replace(from, to)) fails :in_edition(2, _)
}

test "topics whose names clash aren't read" {
  twin = `{"name": "a", "title": "A", "passages": []}`
  expect Parcel.read(`{"topics": [` + twin + "," + twin + "]}") fails :in_passages(_)
}

// There are at most four topics, so some of these are no topic's name.
type Name = Int where 0 <= it < 6
data Drawn { title: Text, text: Text, tags: List<Choice>, after: List<Name> }
type Topics = List<Drawn> where it.size <= 4

test "whatever is downloaded opens, with the same manuals and editions" (
  drawn: Topics,
  note: Text,
) {
  passages = Library {
    topics: List.filled_by(drawn.size, at => Topic {
      ..topic("{at}", drawn[at].text, tags: drawn[at].tags),
      title: drawn[at].title,
      after: drawn[at].after.map(name => "{name}"),
    }),
  }

  editions: List<Edition> = [Edition { number: 1, date: march(1), note, passages, style: :strict }]
  opened = Parcel.read(Parcel(passages, editions).write())
  expect opened.editions == editions
  expect yardstick.prints_the_same(draft_of(opened.passages.topics), draft_of(passages.topics))
  if passages.unknown_predecessor() is none { expect opened.passages == passages }
}
