// The file that writers download and open. One from before there were editions has just topics.
import format
import json { Json }
import ../rules/library { Library }
import ./edition { Edition }

pub type Parcel { pub readonly passages: Library, pub readonly editions: List<Edition> }
  // No file is written that would be refused for this.
  claim @passages.unknown_predecessor() is none

// An edition's passages stay as they were issued, or it would no longer be the same edition.
pub fn Parcel.new(passages: Library, editions: List<Edition>) -> Parcel {
  Parcel { passages: passages.without_unknown_predecessors(), editions }
}

// Each edition is read by itself, so that a damaged one can be named. Its revisions aren't in the
// file, since whoever opens it has to work those out to be sure of them.
data Written { passages: format.Flat<Library>, editions: List<json.RawJson> = [] }
Written is Json { is_saved = true }

pub type Damage =
  | in_passages(why: Text)
  | in_edition(number: Int, why: Text)
  | unknown_predecessor(name: Text)

pub fn Parcel.write(self) -> Text {
  json.pretty(json.encode(Written {
    passages: format.Flat(@passages),
    editions: @editions.map(edition => json.encode_raw(edition)),
  }))
}

pub fn Parcel.read(text: Str) -> Parcel {
  written = json.decode_strict<Written>(text) catch error { fail Damage.in_passages("{error}") }
  var editions = List<Edition>()
  for at, raw in written.editions {
    editions.push(json.decode_strict<Edition>(raw.text()) catch error {
      fail Damage.in_edition(at + 1, "{error}")
    })
  }

  passages = written.passages.value
  if passages.unknown_predecessor() is some(name) { fail Damage.unknown_predecessor(name) }
  Parcel { passages, editions }
}
