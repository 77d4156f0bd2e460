// A build's manual, ordered and numbered, but not yet proofread.
import ./fasteners { Fastener }
import ./library
import ./notation { Target }
import ./options { Build }
import ./ordering
import ./parts { Part }
import ./promises
import ./steps { ParsedTopic, Span, Step }

// A step's number is its position, counted from 1.
pub data Draft { build: Build, steps: List<Step> }

pub fn Draft.compose(topics: [ParsedTopic], build: Build) -> Draft {
  ordered = Draft { build, steps: ordering.in_order(topics.filter_map(it => it.step_for(build))) }
  Draft {
    build,
    steps: ordered.steps.map(step => Step {
      ..step,
      spans: step.spans.map(it => ordered.numbered(it)),
    }),
  }
}

fn Draft.numbered(self, span: Span) -> Span {
  if span is :reference(target, _) { :reference(target, @number_of(target)) } else { span }
}

// This is none if the step or figure isn't in this build.
pub fn Draft.number_of(self, target: Target) -> Int? {
  claim if result is some(number) { promises.is_numbered(@steps, target, number) }

  match target {
    :step(topic) => (try @position_of(topic)) + 1
    :figure(name) if name == library.overview => 1
    :figure(topic) => @figure_number(try @position_of(topic))
  }
}

pub fn Draft.position_of(self, topic: Str) -> Size? {
  @steps.find_where(step => step.topic == topic)
}

// The number of the figure that a step has, if any. The exploded drawing is figure 1.
pub fn Draft.figure_number(self, position: Size) -> Int? {
  step = try @steps.get(position)
  if step.has_figure() { 2 + @steps[..position].count(it => it.has_figure()) } else { none }
}

// The number of the step that fits a part.
pub fn Draft.fitted_in(self, part: Part) -> Int? {
  (try @steps.find_where(step => step.fits(part))) + 1
}

// How many of a fastener the steps use, all told.
pub fn Draft.fastens(self, fastener: Fastener) -> Int {
  claim result == promises.printed_total(@steps, fastener)

  var total = 0
  for step in @steps { total += step.fastens(fastener) }

  total
}
