// The order that a manual's steps should be in. This is stated apart from the code that orders
// them, so that one slip can't change both.
import ./fidelity
import ./library { Topic }
import ./options { Build }
import ./parts { Part }
import ./promises
import ./steps { ParsedTopic, Step }

// The first name is of a topic that makes no step in the build, and that comes after the second.
pub spec fn passes_on(lacking: Str, name: Str, topics: [ParsedTopic], build: Build) -> Bool {
  opaque
  any it in topics {
    it.topic.name == lacking
      and not fidelity.makes_a_step(it.topic, build)
      and it.topic.after.has(name)
  }
}

// The topic comes after the one with this name: directly, or through at most `run` lacking topics.
pub spec fn comes_after(
  topic: Topic,
  name: Str,
  topics: [ParsedTopic],
  build: Build,
  run: Int,
) -> Bool {
  decreases max(run, 0)

  topic.after.has(name)
    or (run > 0 and any last in topics {
      not fidelity.makes_a_step(last.topic, build)
        and last.topic.after.has(name)
        and comes_after(topic, last.topic.name, topics, build, run - 1)
    })
}

// No step that's later than this one is one that its topic comes after.
pub spec fn is_behind_all(
  steps: [Step],
  at: Int,
  topics: [ParsedTopic],
  build: Build,
  run: Int,
) -> Bool {
  require 0 <= at < steps.size

  every source in topics {
    source.topic.name != steps[at].topic or every later in at + 1..steps.size {
      not comes_after(source.topic, steps[later].topic, topics, build, run)
    }
  }
}

// The names are all that the topic comes after in this build, and no others.
pub spec fn lists_predecessors(
  names: [Text],
  topic: Topic,
  topics: [ParsedTopic],
  build: Build,
) -> Bool {
  opaque
  topic.after.all(name => names.has(name))
    and has_only_predecessors(names, topic, topics, build)
    and every lacking in names {
      every name: Text {
        if passes_on(lacking, name, topics, build) { names.has(name) }
      }
    }
}

// A name has to be passed on by one that's ahead of it, so that a circle can't vouch for itself.
pub spec fn has_only_predecessors(
  names: [Text],
  topic: Topic,
  topics: [ParsedTopic],
  build: Build,
) -> Bool {
  every at in 0..names.size {
    topic.after.has(names[at])
      or any earlier in 0..at { passes_on(names[earlier], names[at], topics, build) }
  }
}

pub proof fn predecessors_are_listed(
  names: [Text],
  topic: Topic,
  topics: [ParsedTopic],
  build: Build,
  run: Int,
) {
  require lists_predecessors(names, topic, topics, build)
  claim every name: Text {
    if comes_after(topic, name, topics, build, run) { names.has(name) }
  }

  if run > 0 {
    predecessors_are_listed(names, topic, topics, build, run - 1)
  }
}

// A step has to follow the topics that it "comes after", and those that fit the parts it needs.
pub spec fn must_follow(step: Step, other: Step) -> Bool {
  opaque
  needs_its_part = any part: Part {
    promises.uses(step, part) and other.spans.has(:fit(part)) and not step.spans.has(:fit(part))
  }

  step.topic != other.topic and (step.after.has(other.topic) or needs_its_part)
}

pub spec fn is_waiting(step: Step, remaining: [Step]) -> Bool {
  any other in remaining { must_follow(step, other) }
}

// The first of these steps waits for none of the others, unless they all do. Then no order works.
pub spec fn starts_well(remaining: [Step]) -> Bool {
  remaining.is_empty()
    or not is_waiting(remaining[0], remaining)
    or every step in remaining { is_waiting(step, remaining) }
}

// The first of these steps is ahead of each other in the writer's list, or else that one is
// waiting.
pub spec fn starts_fairly(remaining: [Step], listed: [Text]) -> Bool {
  every later in 1..remaining.size {
    is_listed_before(listed, remaining[0].topic, remaining[later].topic)
      or is_waiting(remaining[later], remaining)
  }
}

pub spec fn is_listed_before(listed: [Text], first: Str, second: Str) -> Bool {
  opaque
  any later in 0..listed.size {
    listed[later] == second and any earlier in 0..later { listed[earlier] == first }
  }
}

// No step is ahead of one that it has to follow.
pub spec fn is_workable(steps: [Step]) -> Bool {
  every at in 0..steps.size { not is_waiting(steps[at], steps[at..]) }
}

// Numbering the references changes nothing that the order depends on.
pub proof fn numbering_keeps_order(numbered: [Step], plain: [Step], listed: [Text]) {
  require numbered.size == plain.size
  require every at in 0..plain.size { fidelity.says_the_same(numbered[at], plain[at]) }
  claim if starts_well(plain) { starts_well(numbered) }
  claim if starts_fairly(plain, listed) { starts_fairly(numbered, listed) }

  prove every at in 0..plain.size {
    is_waiting(numbered[at], numbered) == is_waiting(plain[at], plain)
  } by {
    prove every other in 0..plain.size {
      must_follow(numbered[at], numbered[other]) == must_follow(plain[at], plain[other])
    } by {
      numbering_keeps_parts(numbered[at], plain[at])
      numbering_keeps_parts(numbered[other], plain[other])
    }
  }
}

proof fn numbering_keeps_parts(numbered: Step, plain: Step) {
  require fidelity.says_the_same(numbered, plain)
  claim every part: Part { promises.uses(numbered, part) == promises.uses(plain, part) }
  claim every part: Part {
    numbered.spans.has(:fit(part)) == plain.spans.has(:fit(part))
  }

  prove every at in 0..plain.spans.size {
    fidelity.unnumbered(numbered.spans[at]) == fidelity.unnumbered(plain.spans[at])
  }
}
