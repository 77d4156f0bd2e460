// Proofreads the manual of one build after another, and gathers the problems that they share.
import ./draft { Draft }
import ./library { Library }
import ./options { Build, Choice }
import ./promises
import ./proofreading
import ./steps { ParsedLibrary }
import ./wording

pub data Outcome { build: Build, steps: Size, is_finished: Bool }

// One problem, and all the builds that have it. Two topics with one title may have the same
// message.
pub data Finding { message: Text, topic: Text?, builds: List<Build> }

pub data Audit { outcomes: List<Outcome> = [], findings: Map<(Text?, Text), Finding> = Map() }

pub fn Audit.check(edit self, build: Build, parsed: ParsedLibrary, library: Library) {
  // The map of all builds judges a build by the same rules as the manual beside it.
  claim @outcomes.size == old @outcomes.size + 1 and (old @outcomes).is_prefix_of(@outcomes)
  claim if Draft.compose(parsed, build) returns made {
    @outcomes.last() is some(outcome)
      and outcome.build == build
      and if promises.has_distinct_names(made.steps) {
        outcome.is_finished == promises.is_sound(made.steps, build, made.style)
      }
  }

  draft = Draft.compose(parsed, build)
  problems = proofreading.problems(draft)
  @outcomes.push(Outcome { build, steps: draft.steps.size, is_finished: problems.is_empty() })
  for problem in problems {
    message = wording.explain(problem, library)
    edit finding = @findings.get_or_insert((problem.topic, message), Finding {
      message,
      topic: problem.topic,
      builds: [],
    })

    // Two of a build's problems may read alike.
    if finding.builds.last() != build { finding.builds.push(build) }
  }
}

pub fn Audit.drafts(self) -> Int { @outcomes.count(outcome => not outcome.is_finished) }

// What the builds have in common, as tags. A group is left out if all its choices turn up.
pub fn Finding.common_tags(self) -> List<Choice> {
  seen = Choice.all.filter(choice => @builds.any(build => build.has(choice)))
  seen.filter(choice => not choice.group.choices().all(other => seen.has(other)))
}

// The build with this problem that takes the fewest changes to reach from another.
pub fn Finding.nearest(self, start: Build) -> Build? {
  @builds.min_by(build => build.choices.count(choice => not start.has(choice)))
}
