import ../rules/helpers { draft_of }
import ../rules/sample

test "a step is printed with its number, title, pieces and figure" {
  expect Paper.of(draft_of(sample.topics())).steps[1] == PrintedStep {
    number: 2,
    title: "Mount the leg frames",
    paragraphs: [
      [
        :words("Stand the "),
        :part(:steel_frame, true, "2"),
        :words(" on the pilot holes in the "),
        :part(:worktop, false, "1"),
        :words(", and fix them with "),
        :fasteners(:coach_screw, 6, "A"),
        :words(" (3 per steel leg frame)."),
      ],
    ],
    figure: Figure { number: 2, fitted: [:worktop], loose: [:steel_frame], is_upside_down: true },
  }
}
