// The library that the page starts with. It gives a finished manual for every build.
import ./library { Passage, Topic }
import ./options { Choice }

pub fn topics() -> List<Topic> {
  frame() + base() + storage() + back_and_power() + [final_check()]
}

fn passage(text: Str, tags: List<Choice> = []) -> Passage { Passage { tags, text } }

fn frame() -> List<Topic> {
  [
    Topic {
      name: "unpack",
      title: "Unpack and count",
      picture: :omitted,
      passages: [
        passage(
          "Check the parts against [figure overview], and count the bag. Lay the [fit worktop] face down on its carton."
        ),
        passage("This bench is heavy. Arrange a helper for [step turn-over]."),
      ],
    },
    Topic {
      name: "legs",
      title: "Mount the leg frames",
      picture: :upside_down,
      passages: [
        passage(
          "Stand the [fit steel-frame] on the pilot holes in the [worktop], and fix them with [3 coach-screw per steel-frame].",
          tags: [:steel],
        ),
        passage(
          "Stand the [fit sleeve-frame] on the [worktop] with their open ends up, and fix them with [3 coach-screw per sleeve-frame].",
          tags: [:adjustable],
        ),
        passage(
          "Stand the [fit timber-frame] on the pilot holes in the [worktop], and fix them with [4 coach-screw per timber-frame].",
          tags: [:timber],
        ),
      ],
    },
    Topic {
      name: "rails",
      title: "Join the frames",
      picture: :upside_down,
      after: ["legs"],
      passages: [
        passage("Set the [fit rail] between the frames, flat against the [worktop]."),
        passage(
          "Bolt through the legs with [4 m8-bolt per rail], [4 m8-washer per rail] and [4 m8-nut per rail].",
          tags: [:steel, :adjustable],
        ),
        passage(
          "Bolt through the legs with [4 m8-long-bolt per rail], [4 m8-washer per rail] and [4 m8-nut per rail].",
          tags: [:timber],
        ),
        passage("Leave them finger tight until [step square]."),
      ],
    },
    Topic {
      name: "bearer",
      title: "Brace the middle",
      picture: :upside_down,
      tags: [:wide],
      passages: [
        passage(
          "Center the [fit bearer] between the [rail], and fix it with [4 m6-bolt] and [4 m6-nut]."
        ),
      ],
    },
    Topic {
      name: "stretchers",
      title: "Tie the legs together",
      picture: :upside_down,
      after: ["rails"],
      passages: [
        passage("Hold the [fit stretcher] between the back legs.", tags: [:no_shelf]),
        passage(
          "Hold the [fit stretcher] between the legs, front and back. They carry the shelf in [step shelf].",
          tags: [:shelf],
        ),
        passage(
          "Secure the ends with [2 m8-bolt per stretcher], [2 m8-washer per stretcher] and [2 m8-nut per stretcher].",
          tags: [:steel, :adjustable],
        ),
        passage(
          "Secure the ends with [2 m8-long-bolt per stretcher], [2 m8-washer per stretcher] and [2 m8-nut per stretcher].",
          tags: [:timber],
        ),
      ],
    },
    Topic {
      name: "square",
      title: "Square and tighten",
      picture: :omitted,
      passages: [
        passage(
          "Nudge the frame until its diagonals match. Then tighten the [rail] from [step rails], and the [stretcher] from [step stretchers]."
        ),
      ],
    },
  ]
}

fn base() -> List<Topic> {
  [
    Topic {
      name: "height",
      title: "Set the height",
      picture: :upside_down,
      tags: [:adjustable],
      passages: [
        passage(
          "Slide the [fit inner-leg] into the [sleeve-frame], all to the same hole, and push in [1 lock-pin per inner-leg]."
        ),
      ],
    },
    Topic {
      name: "feet",
      title: "Screw in the feet",
      picture: :upside_down,
      tags: [:no_casters, :retractable],
      after: ["legs", "height"],
      passages: [
        passage(
          "Turn the [fit foot] all the way into the legs by hand. You'll level them in [step final-check]."
        ),
      ],
    },
    Topic {
      name: "casters",
      title: "Fit the casters",
      picture: :upside_down,
      tags: [:swivel],
      after: ["legs", "height"],
      passages: [
        passage(
          "Put the [fit brake-caster] on the front legs, and the [fit plain-caster] on the back."
        ),
        passage("Fix their plates with [16 m6-bolt].", tags: [:steel, :adjustable]),
        passage("Fix their plates with [16 coach-screw].", tags: [:timber]),
      ],
    },
    Topic {
      name: "lift-casters",
      title: "Fit the retractable casters",
      picture: :upside_down,
      tags: [:retractable],
      passages: [
        passage("Hold the [fit lift-caster] to the outside of the legs, beside the [foot]."),
        passage("Fix them with [3 m6-bolt per lift-caster].", tags: [:steel, :adjustable]),
        passage("Fix them with [3 coach-screw per lift-caster].", tags: [:timber]),
        passage("Link each pair with one of the [fit pedal], using [2 m5-screw per pedal] in all."),
      ],
    },
    Topic {
      name: "turn-over",
      title: "Turn the bench over",
      after: ["square", "bearer", "feet", "casters", "lift-casters"],
      passages: [
        passage("First lock both brakes on the [brake-caster], shown in [figure casters].", tags: [
          :swivel,
        ]),
        passage(
          "First raise the [pedal], shown in [figure lift-casters], so that the bench lands on its feet.",
          tags: [:retractable],
        ),
        passage(
          "With a person at each end of the [worktop], lift the bench clear and turn it upright. Don't pivot it on its legs."
        ),
      ],
    },
  ]
}

const with_drawers: List<Choice> = [:one_drawer, :three_drawers, :six_drawers]

fn storage() -> List<Topic> {
  [
    Topic {
      name: "shelf",
      title: "Lay the shelf",
      tags: [:shelf],
      after: ["turn-over"],
      passages: [
        passage("Lower the [fit shelf] onto the [stretcher], and fix it with [6 wood-screw]."),
      ],
    },
    Topic {
      name: "cabinet",
      title: "Hang the drawer housing",
      tags: with_drawers,
      after: ["turn-over", "shelf"],
      passages: [
        passage("Lift the [fit cabinet] up to the [rail], at the right-hand end.", tags: [
          :one_drawer, :three_drawers,
        ]),
        passage("Lift the [fit cabinet] up to the [rail], one at each end.", tags: [:six_drawers]),
        passage("Bolt from inside, with [4 m6-bolt per cabinet] and [4 m6-nut per cabinet]."),
      ],
    },
    Topic {
      name: "runners",
      title: "Fit the runners",
      tags: with_drawers,
      passages: [
        passage(
          "Fix the [fit runner] inside the [cabinet] with [3 m4-screw per runner]. Their stops go at the back."
        ),
      ],
    },
    Topic {
      name: "drawers",
      title: "Slide in each drawer",
      tags: with_drawers,
      passages: [
        passage(
          "Push the [fit drawer] onto the [runner] from [step runners], until you hear a click."
        ),
        passage("Work from the bottom up.", tags: [:three_drawers, :six_drawers]),
      ],
    },
  ]
}

fn back_and_power() -> List<Topic> {
  raise = "Bolt the [fit upright] to the back edge of the [worktop] with [4 m8-bolt], [4 m8-washer] and [4 m8-nut]."
  [
    Topic {
      name: "uprights",
      title: "Raise the uprights",
      after: ["turn-over"],
      passages: [passage(raise, tags: [:pegboard]), passage(raise, tags: [:open_back, :lamp])],
    },
    Topic {
      name: "pegboard",
      title: "Hang the pegboard",
      tags: [:pegboard],
      passages: [
        passage(
          "Hold the [fit pegboard] against the front of the [upright], and fix it with [6 m5-screw]."
        ),
      ],
    },
    Topic {
      name: "power",
      title: "Mount the power strip",
      tags: [:sockets, :lamp],
      after: ["turn-over"],
      passages: [
        passage(
          "Fix the [fit power-strip] at the back of the [worktop] with [2 wood-screw]. Leave it unplugged until [step final-check]."
        ),
      ],
    },
    Topic {
      name: "lamp",
      title: "Put up the lamp",
      tags: [:lamp],
      passages: [
        passage("Bolt the [fit lamp-arm] to the tops of the [upright] with [4 m6-bolt]."),
        passage(
          "Hang the [fit lamp] under them with [4 m5-screw], and plug it into the [power-strip], shown in [figure power]."
        ),
      ],
    },
    Topic {
      name: "cable-hook",
      title: "Add the cable hook",
      tags: [:swivel, :retractable, :sockets, :lamp],
      passages: [
        passage(
          "Fix the [fit cable-hook] to the right-hand end of the [worktop] with [2 wood-screw]. Coil the cord of the [power-strip] on it whenever you roll the bench."
        ),
      ],
    },
  ]
}

fn final_check() -> Topic {
  Topic {
    name: "final-check",
    title: "Check your bench",
    after: ["turn-over", "shelf", "drawers", "pegboard", "power", "lamp", "cable-hook"],
    passages: [
      passage("Turn the [foot] until the [worktop] is level.", tags: [:no_casters, :retractable]),
      passage("Roll the bench into place, and lock the [brake-caster].", tags: [:swivel]),
      passage(
        "If a drawer sticks, slacken its runners and repeat [step drawers].",
        tags: with_drawers,
      ),
      passage("Plug in the [power-strip].", tags: [:sockets, :lamp]),
      passage("After a week of use, tighten the frame again, as in [step square]."),
    ],
  }
}
