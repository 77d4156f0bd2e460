// The proofs stop at the draft. This reads the printed sheet back, and sets it beside the passages
// without the help of the parser, the draft or the callouts.
import test_tabs { BrowserTab, css, open_tab }
import ../rules/fasteners { Fastener }
import ../rules/helpers { build_of }
import ../rules/options { Build }
import ../rules/parts { Part }
import ../rules/sample

with test_tabs

// The lists that a reader can look things up in. Each line begins with its number or letter.
data Lists { steps: List<Text>, figures: List<Text>, parts: List<Text>, bag: List<Text> }

fn lists_on(tab: BrowserTab) -> Lists {
  Lists {
    steps: tab.texts(css(".step h4")),
    figures: tab.texts(css("figcaption")).map(line => line.replace("Figure ", "")),
    parts: tab.texts(css(".parts li")),
    bag: tab.texts(css(".bag li")),
  }
}

fn label_of(lines: [Text], entry: Str) -> Text {
  line = lines.first_where(it => it.cut(' ').1 == entry) else panic("{entry} isn't listed")
  line.cut(' ').0
}

fn title_of(name: Str) -> Text {
  sample.topics().first_where(it => it.name == name)?.title else panic("{name} isn't a topic")
}

fn part_named(key: Str) -> Part { Part.from_key(key) else panic("{key} isn't a part") }

fn Lists.part(self, key: Str, build: Build) -> Text {
  part = part_named(key)
  pieces = part.quantity(build)
  "{if pieces == 1 { part.one } else { part.many }} {label_of(@parts, "{part.one} ×{pieces}")}"
}

fn Lists.fasteners(self, count: Str, key: Str, pieces: Int, build: Build) -> Text {
  fastener = Fastener.from_key(key) else panic("{key} isn't a fastener")
  total = (count.to_int() else panic("{count} isn't a count")) * pieces
  packed = fastener.packed(build)
  "{total} {fastener.noun(total)} {label_of(@bag, "{packed} {fastener.noun(packed)}")}"
}

fn Lists.printed(self, passage: Str, build: Build) -> Text {
  (before, some(rest)) = passage.cut('[') else return passage
  (inside, some(after)) = rest.cut(']') else panic("a bracket is left open")
  phrase: Text = match inside.words().list() {
    ["step", name] => "step {label_of(@steps, title_of(name))}"
    ["figure", "overview"] => "figure {label_of(@figures, "Exploded view")}"
    ["figure", name] => "figure {label_of(@figures, title_of(name))}"
    ["fit", key] | [key] => @part(key, build)
    [count, key] => @fasteners(count, key, 1, build)
    [count, key, "per", part] => {
      pieces = part_named(part).quantity(build)
      total = @fasteners(count, key, pieces, build)
      if pieces >= 2 { "{total} ({count} per {part_named(part).one})" } else { total }
    }
    else => panic("[{inside}] can't be read")
  }

  "{before}{phrase}{@printed(after, build)}"
}

test "every passage is printed word for word, with the numbers in the sheet's own lists" {
  set_time_limit(3m)
  code = each("WB-MS3-CLSP", "WB-LA6-RLS0", "WB-MT1-0E00")
  build = build_of(code)
  tab = open_tab("/?model={code}")
  lists = lists_on(tab)
  var steps_written = 0
  for topic in sample.topics() {
    passages = topic.passages.filter(it => build.matches(topic.tags) and build.matches(it.tags))
    if passages.is_empty() { continue }
    steps_written += 1
    expect tab.texts(css("#step-{label_of(lists.steps, topic.title)} p"))
      == passages.map(it => lists.printed(it.text, build))
  }

  expect lists.steps.size == steps_written
  expect lists.bag.size == Fastener.all.count(it => it.packed(build) > 0)
  for lines in [lists.steps, lists.figures, lists.parts, lists.bag] {
    expect Set.of(lines.map(line => "{line.cut(' ').0}")).size == lines.size
  }
}
