// Chooses the topics and passages for one build, and makes a step of each topic.
import ./fasteners { Fastener }
import ./fidelity
import ./library { Library, Passage, Picture, Topic }
import ./notation { Mistake, Phrase, Target, Token }
import ./options { Build }
import ./parts { Part }
import ./precedence
import ./promises
import ./style { Style }

// A piece of a step's text, just as it's printed.
pub type Span =
  | paragraph  // This begins each passage.
  | words(Text)
  | fit(Part)
  | part(Part)
  | fasten(Fastener, count: u32, per: Part?)  // The count is the total, for all of the pieces.
  | reference(Target, number: Int?)
  | mistake(Mistake)

// Counting fasteners for each piece of a part uses that part, even where its name isn't printed.
pub fn Span.used_part(self) -> Part? {
  match self {
    :part(part) | :fasten(_, _, some(part)) => part
    else => none
  }
}

// All that a step fits, uses and fastens is read from its text, so the two can't disagree. `after`
// has its topic's "comes after", and what's passed on by the topics that the build lacks.
pub data Step {
  key topic: Text,
  title: Text,
  after: List<Text>,
  picture: Picture,
  spans: List<Span>,
}

pub fn Step.has_figure(self) -> Bool { @picture != :omitted }

pub fn Step.paragraphs(self) -> List<List<Span>> {
  claim result.flat_map(paragraph => paragraph) == @spans

  var done = List<List<Span>>(), current = List<Span>()
  for at, span in @spans {
    if span is :paragraph and at > 0 { done.push(replace(edit current, [])) }
    current.push(span)
  }

  done.push(current)
  done
}

pub fn Step.fits(self, part: Part) -> Bool {
  @spans.any(span => span is :fit(fitted) and fitted == part)
}

// The parts in the step's brackets: fitted, alone or after "per".
pub fn Step.named_parts(self) -> List<Part> {
  claim every part: Part {
    result.has(part) == (@spans.has(:fit(part)) or promises.uses(self, part))
  }

  @spans.filter_map(span => if span is :fit(part) { some(part) } else { span.used_part() })
}

pub fn Step.fastens(self, fastener: Fastener) -> Int {
  @spans.sum(span => if span is :fasten(used, count, _) and used == fastener {
    Int(count)
  } else {
    0
  })
}

pub fn Step.fastens_per(self, fastener: Fastener, part: Part) -> Int {
  @spans.sum(span => if span is :fasten(used, count, per) and used == fastener and per == part {
    Int(count)
  } else {
    0
  })
}

pub type ParsedPassage { pub readonly passage: Passage, pub readonly phrases: List<Phrase> }
  claim notation.spelling(@phrases) == @passage.text

// A topic as it prints, with the phrases of each passage.
pub type ParsedTopic { pub readonly topic: Topic, pub readonly passages: List<ParsedPassage> }
  claim @passages.map(it => it.passage) == @topic.passages

fn ParsedTopic.new(written: Topic, style: Style) -> ParsedTopic {
  claim fidelity.is_printed_from(result.topic, written, style)

  topic = match style.spacing {
    :as_typed => written
    :tidied => written.tidied()
  }

  passages = topic.passages.map(passage => ParsedPassage {
    passage,
    phrases: notation.phrases_of(passage.text),
  })

  ParsedTopic { topic, passages }
}

// A library that's parsed once for any number of builds. It keeps the style that it was read in,
// which is then that of its manuals.
pub type ParsedLibrary { pub readonly topics: List<ParsedTopic>, pub readonly style: Style }

pub fn ParsedLibrary.new(source: Library, style: Style) -> ParsedLibrary {
  claim result.style == style and result.topics.size == source.topics.size
  claim every at, it in result.topics {
    fidelity.is_printed_from(it.topic, source.topics[at], style)
  }

  claim result.topics.all_distinct(it => it.topic.name)

  ParsedLibrary { topics: source.topics.map(topic => ParsedTopic(topic, style)), style }
}

fn is_included(passage: Passage, build: Build) -> Bool {
  build.matches(passage.tags) and not passage.text.is_blank()
}

fn makes_a_step(topic: Topic, build: Build) -> Bool {
  claim result == fidelity.makes_a_step(topic, build)

  build.matches(topic.tags) and topic.passages.any(passage => is_included(passage, build))
}

// The topic's "comes after", and that of each topic on the way that makes no step in the build.
fn predecessors(topic: Topic, topics: [ParsedTopic], build: Build) -> List<Text> {
  claim precedence.lists_predecessors(result, topic, topics, build)

  var found = copy topic.after, visited = 0
  while visited < found.size {
    // All that the visited topics pass on has been found.
    invariant every at in 0..visited {
      every name: Text {
        if precedence.passes_on(found[at], name, topics, build) { found.has(name) }
      }
    }

    found += passed_on(found[visited], topics, build).filter(name => not found.has(name))
    visited += 1
  }

  found
}

fn passed_on(lacking: Str, topics: [ParsedTopic], build: Build) -> List<Text> {
  claim every name: Text {
    result.has(name) == precedence.passes_on(lacking, name, topics, build)
  }

  var names = List<Text>()
  for it in topics {
    if it.topic.name == lacking and not makes_a_step(it.topic, build) { names += it.topic.after }
  }

  names
}

// The step that this one of the `topics` is in a build, if any. Its references have no numbers yet.
pub fn ParsedTopic.step_for(self, topics: [ParsedTopic], build: Build) -> Step? {
  claim (result is not none) == fidelity.makes_a_step(@topic, build)
  claim if result is some(step) { fidelity.is_made_from(step, self, topics, build) }

  if not makes_a_step(@topic, build) { return none }

  var spans = List<Span>()
  for at, parsed in @passages {
    invariant spans == @passages[..at].flat_map(it => fidelity.paragraph(it, build))
    invariant every span in spans { fidelity.unnumbered(span) == span }

    if not is_included(parsed.passage, build) { continue }
    spans.push(:paragraph)
    spans += parsed.phrases.map(phrase => span_for(phrase.token, build))
  }

  Step {
    topic: @topic.name,
    title: @topic.title,
    after: predecessors(@topic, topics, build),
    picture: @topic.picture,
    spans,
  }
}

fn span_for(token: Token, build: Build) -> Span {
  claim result == fidelity.printed(token, build)

  match token {
    :words(text) => :words(text)
    :fit(part) => :fit(part)
    :part(part) => :part(part)
    :fasten(fastener, count, per) =>
      :fasten(fastener, u32(count) * (per?.quantity(build) else 1), per)
    :reference(target) => :reference(target, none)
    :mistake(mistake) => :mistake(mistake)
  }
}
