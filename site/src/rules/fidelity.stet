// What it means for a step to say just what its writer wrote. This is stated apart from the code
// that makes steps, so that one slip can't change both.
import ./library { Passage, Topic }
import ./notation { Token }
import ./options { Build }
import ./precedence
import ./spacing
import ./steps { ParsedPassage, ParsedTopic, Span, Step }
import ./style { Style }

// The older styles print a topic as it was typed. Later ones change nothing but its spacing.
pub spec fn is_printed_from(topic: Topic, written: Topic, style: Style) -> Bool {
  if style is :totals_only | :counts_per_piece { return topic == written }
  Topic { ..topic, title: written.title, passages: written.passages } == written
    and topic.title == spacing.tidied(written.title)
    and topic.passages.size == written.passages.size
    and every at, it in written.passages {
      topic.passages[at].tags == it.tags and topic.passages[at].text == spacing.tidied(it.text)
    }
}

// The topics that make steps in this build, in the writer's order.
pub spec fn chosen_names(topics: [ParsedTopic], build: Build) -> [Text] {
  topics.filter(it => makes_a_step(it.topic, build)).map(it => it.topic.name)
}

pub spec fn makes_a_step(topic: Topic, build: Build) -> Bool {
  build.matches(topic.tags) and topic.passages.any(passage => is_included(passage, build))
}

spec fn is_included(passage: Passage, build: Build) -> Bool {
  build.matches(passage.tags) and not passage.text.is_blank()
}

// The step is all that the topic has for this build, and only its references' numbers are added.
pub spec fn is_made_from(
  step: Step,
  source: ParsedTopic,
  topics: [ParsedTopic],
  build: Build,
) -> Bool {
  step.topic == source.topic.name
    and step.title == source.topic.title
    and precedence.lists_predecessors(step.after, source.topic, topics, build)
    and step.picture == source.topic.picture
    and step.spans.map(unnumbered) == source.passages.flat_map(it => paragraph(it, build))
}

pub spec fn paragraph(source: ParsedPassage, build: Build) -> [Span] {
  if not is_included(source.passage, build) { return [] }
  [Span.paragraph] + source.phrases.map(phrase => printed(phrase.token, build))
}

pub spec fn printed(token: Token, build: Build) -> Span {
  match token {
    :words(text) => :words(text)
    :fit(part) => :fit(part)
    :part(part) => :part(part)
    :fasten(fastener, count, none) => :fasten(fastener, u32(count), none)
    :fasten(fastener, count, some(part)) =>
      :fasten(fastener, u32(count * part.quantity(build)), part)
    :reference(target) => :reference(target, none)
    :mistake(mistake) => :mistake(mistake)
  }
}

// Two steps differ in nothing but their references' numbers.
pub spec fn says_the_same(step: Step, other: Step) -> Bool {
  Step { ..step, spans: other.spans } == other
    and step.spans.map(unnumbered) == other.spans.map(unnumbered)
}

pub spec fn unnumbered(span: Span) -> Span {
  if span is :reference(target, _) { :reference(target, none) } else { span }
}
