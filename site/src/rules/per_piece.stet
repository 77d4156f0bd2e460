// What the count for each piece promises its reader. This is stated apart from the code that words
// it, so that one slip can't change both.
import ./draft { Draft }
import ./fasteners { Fastener }
import ./fidelity
import ./manual { Manual }
import ./notation { Token }
import ./options { Build }
import ./promises
import ./steps { ParsedLibrary, ParsedTopic, Span, Step }

// It's the writer's own count, and is there just where the build has two or more pieces.
pub proof fn is_the_writers_count(made: Draft, token: Token) {
  claim if made.per_piece_note(fidelity.printed(token, made.build)) returns note {
    if made.style != :totals_only
        and token is :fasten(_, count, some(part))
        and part.quantity(made.build) >= 2 {
      note == " ({count} per {part.one})"
    } else {
      note == ""
    }
  }
}

spec fn adds_up(note: Str, span: Span, build: Build) -> Bool {
  span is :fasten(_, total, some(part)) and any count in 1..=999 {
    note == " ({count} per {part.one})" and count * part.quantity(build) == total
  }
}

spec fn is_a_multiple(span: Span, build: Build) -> Bool {
  if span is :fasten(_, total, some(part)) {
    any count in 1..=999 { count * part.quantity(build) == total }
  }
}

proof fn totals_are_multiples(
  step: Step,
  source: ParsedTopic,
  topics: [ParsedTopic],
  build: Build,
) {
  require fidelity.is_made_from(step, source, topics, build)
  claim every span in step.spans { is_a_multiple(span, build) }

  prove every passage in source.passages {
    every span in fidelity.paragraph(passage, build) { is_a_multiple(span, build) }
  }

  prove every span in step.spans.map(fidelity.unnumbered) { is_a_multiple(span, build) }
}

// Nobody who puts that many in each piece runs short of the total beside it, or has any over.
pub proof fn makes_the_total(parsed: ParsedLibrary, build: Build) {
  claim if Draft.compose(parsed, build) returns made {
    every step in made.steps {
      every span in step.spans {
        if made.per_piece_note(span) returns note { note == "" or adds_up(note, span, build) }
      }
    }
  }

  (made, topics) = (Draft.compose(parsed, build), parsed.topics)
  prove every step in made.steps {
    every source in topics {
      if fidelity.is_made_from(step, source, topics, build) {
        every span in step.spans { is_a_multiple(span, build) }
      }
    }
  } by {
    if fidelity.is_made_from(step, source, topics, build) {
      totals_are_multiples(step, source, topics, build)
    }
  }
}

// By rule 9, nobody is told to put more in one piece than the factory packs for it.
pub proof fn is_within_piece_limit(finished: Manual, step: Step, span: Span) {
  require finished.pages.style == :strict
    and finished.pages.steps.has(step)
    and step.spans.has(span)

  spec build = finished.pages.build
  claim if span is :fasten(fastener, total, some(part)) and part.quantity(build) > 0 {
    total / part.quantity(build) <= fastener.packed_for_one(part, build)
  }

  if span is :fasten(fastener, total, some(part)) {
    prove finished.pages.steps.flat_map(it => it.spans).has(span)
    prove total <= promises.total_per(finished.pages.steps, fastener, part)
  }
}

// The steps take just what they do where only the totals are printed.
pub proof fn takes_nothing_more(
  parsed: ParsedLibrary,
  with_totals: ParsedLibrary,
  build: Build,
  fastener: Fastener,
) {
  require identical(with_totals.topics, parsed.topics) and with_totals.style == :totals_only
  claim if Draft.compose(parsed, build) returns noted {
    if Draft.compose(with_totals, build) returns plain {
      noted.steps == plain.steps and noted.fastens(fastener) == plain.fastens(fastener)
    }
  }
}
