part of history

// How the editions are saved in the browser.
pub Issued is Json

// A tab that's been open since before there were styles would print every edition in its own, and
// drop the styles when it saved. It can't read a later version, so it leaves the editions alone.
pub History is Json {
  is_saved = true
  version = 2
  fn upgrade(take old: HistoryV1) -> History { History { issued: old.issued } }
}

type HistoryV1 { issued: List<Issued> }
  claim every at, it in @issued { it.edition.number == at + 1 }

pub HistoryV1 is Json
