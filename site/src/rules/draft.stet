// A build's manual, ordered and numbered, but not yet proofread.
import ./fasteners { Fastener }
import ./fidelity
import ./library
import ./notation { Target }
import ./options { Build }
import ./ordering
import ./parts { Part }
import ./precedence
import ./promises
import ./steps { ParsedLibrary, ParsedTopic, Span, Step }
import ./style { Style }

// A step's number is its position, counted from 1.
pub data Draft { build: Build, steps: List<Step>, style: Style }

pub fn Draft.compose(parsed: ParsedLibrary, build: Build) -> Draft {
  spec topics = parsed.topics
  spec listed = fidelity.chosen_names(topics, build)
  claim result.build == build and result.style == parsed.style

  // Each of the build's topics makes one step, which says just what was written.
  claim is_permutation(result.steps.map(step => step.topic), listed)
  claim every step in result.steps {
    any source in topics { fidelity.is_made_from(step, source, topics, build) }
  }

  // The steps keep the writer's order, except that each waits for those that it has to follow.
  claim every at in 0..result.steps.size {
    precedence.starts_well(result.steps[at..])
      and precedence.starts_fairly(result.steps[at..], listed)
  }

  claim if topics.all_distinct(it => it.topic.name) {
    promises.has_distinct_names(result.steps)
      and every step in result.steps { promises.references_are_numbered(result.steps, step) }
  }

  written = steps_for(parsed.topics, build)
  ordered = Draft { build, steps: ordering.in_order(written), style: parsed.style }
  draft = ordered.with_numbers()

  proof permutation_map(ordered.steps, written, step => step.topic)
  prove draft.steps.map(step => step.topic) == ordered.steps.map(step => step.topic)

  prove every at in 0..draft.steps.size {
    precedence.starts_well(draft.steps[at..])
      and precedence.starts_fairly(draft.steps[at..], listed)
  } by {
    precedence.numbering_keeps_order(draft.steps[at..], ordered.steps[at..], listed)
  }

  draft
}

// The build's steps, in the writer's order.
fn steps_for(topics: [ParsedTopic], build: Build) -> List<Step> {
  claim result.map(step => step.topic) == fidelity.chosen_names(topics, build)
  claim every step in result {
    any source in topics { fidelity.is_made_from(step, source, topics, build) }
  }

  claim if topics.all_distinct(it => it.topic.name) { promises.has_distinct_names(result) }

  var found = List<Step>()
  for at, topic in topics {
    invariant every step in found {
      any earlier in 0..at { step.topic == topics[earlier].topic.name }
    }

    if topic.step_for(topics, build) is some(step) { found.push(step) }
  }

  found
}

fn Draft.with_numbers(self) -> Draft {
  claim result.build == @build and result.style == @style and result.steps.size == @steps.size
  claim every at, step in result.steps { fidelity.says_the_same(step, @steps[at]) }
  claim if promises.has_distinct_names(@steps) {
    promises.has_distinct_names(result.steps)
      and every step in result.steps { promises.references_are_numbered(result.steps, step) }
  }

  numbered = @steps.map(step => @numbered_step(step))
  proof numbering_moves_nothing(numbered, @steps)
  Draft { build: @build, steps: numbered, style: @style }
}

proof fn numbering_moves_nothing(numbered: [Step], plain: [Step]) {
  require numbered.size == plain.size
  require every at in 0..plain.size { fidelity.says_the_same(numbered[at], plain[at]) }
  claim every target: Target {
    every number: Int {
      promises.is_numbered(numbered, target, number) == promises.is_numbered(plain, target, number)
    }
  }

  prove every at in 0..=plain.size {
    numbered[..at].count(step => step.picture != :omitted)
      == plain[..at].count(step => step.picture != :omitted)
  }
}

fn Draft.numbered_step(self, step: Step) -> Step {
  claim fidelity.says_the_same(result, step)
  claim if promises.has_distinct_names(@steps) { promises.references_are_numbered(@steps, result) }

  Step { ..step, spans: step.spans.map(span => @numbered(span)) }
}

fn Draft.numbered(self, span: Span) -> Span {
  if span is :reference(target, _) { :reference(target, @number_of(target)) } else { span }
}

// This is none if the step or figure isn't in this build.
pub fn Draft.number_of(self, target: Target) -> Int? {
  claim if result is some(number) { promises.is_numbered(@steps, target, number) }
  claim if promises.has_distinct_names(@steps) {
    every number: Int {
      if promises.is_numbered(@steps, target, number) { result == number }
    }
  }

  match target {
    :step(topic) => (try @position_of(topic)) + 1
    :figure(name) if name == library.overview => 1
    :figure(topic) => @figure_number(try @position_of(topic))
  }
}

pub fn Draft.position_of(self, topic: Str) -> Size? {
  @steps.find_where(step => step.topic == topic)
}

// The number of the figure that a step has, if any. The exploded drawing is figure 1.
pub fn Draft.figure_number(self, position: Size) -> Int? {
  step = try @steps.get(position)
  if step.has_figure() { 2 + @steps[..position].count(it => it.has_figure()) } else { none }
}

// The number of the step that fits a part.
pub fn Draft.fitted_in(self, part: Part) -> Int? {
  (try @steps.find_where(step => step.fits(part))) + 1
}

// The plain words that follow a span's total, such as " (3 per drawer runner)". Most have none.
pub fn Draft.per_piece_note(self, span: Span) -> Text {
  :fasten(_, total, some(part)) = span else return ""
  pieces = part.quantity(@build)
  if pieces < 2 or not @style.prints_per_piece { return "" }
  " ({total / pieces} per {part.one})"
}

// How many of a fastener the steps use, all told.
pub fn Draft.fastens(self, fastener: Fastener) -> Int {
  claim result == promises.printed_total(@steps, fastener)

  var total = 0
  for step in @steps { total += step.fastens(fastener) }

  total
}

// How many of those are counted "per" this part, with all of its pieces.
pub fn Draft.fastens_per(self, fastener: Fastener, part: Part) -> Int {
  claim result == promises.total_per(@steps, fastener, part)

  var total = 0
  for step in @steps { total += step.fastens_per(fastener, part) }

  total
}
