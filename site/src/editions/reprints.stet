// Which manuals an edition gives a new revision, and so have to be printed again.
import ../rules/options { Build }
import ./history { History }
import ./review { Standing }

// How each build's manual in the edition with this number stands to its revision before.
pub fn standings(history: History, edition: Int) -> List<(Build, Standing)> {
  require 1 <= edition <= history.issued.size

  revised = history.issued[edition - 1].revised
  options.all_builds()
    .map(build => (build, if revised.has(build.code()) { Standing.differs } else { :same }))
}

// A line for each model that has a new revision in the edition with this number.
pub fn list(history: History, edition: Int) -> Text {
  require 1 <= edition <= history.issued.size

  history.issued[edition - 1].revised.keys()
    .sorted()
    .map(code => "{code},{history.issued[..edition].count(it => it.revised.has(code))}\n")
    .join("")
}
