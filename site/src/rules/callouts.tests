import ./helpers { draft_of, topic }

test "parts are numbered as they're fitted, and fasteners are lettered as they're used" {
  callouts = Callouts(draft_of([
    topic("a", "[fit shelf] [lamp] [1 wood-screw] [1 m6-nut]"),
    topic("b", "[fit lamp] [fit pedal] [fit rail] [1 m6-nut] [1 lock-pin]"),
  ]))
  parts: List<Part> = [:lamp, :rail, :shelf, :worktop, :pedal]
  expect parts.map(it => callouts.number(it)) == ["1", "2", "3", "4", "?"]
  fasteners: List<Fastener> = [:m6_nut, :wood_screw, :m8_bolt, :coach_screw, :lock_pin]
  expect fasteners.map(it => callouts.letter(it)) == ["A", "B", "C", "J", "?"]
}
