fn bag(build: Build) -> List<Text> {
  Fastener.all
    .filter(fastener => fastener.packed(build) > 0)
    .map(fastener => "{fastener.packed(build)} {fastener.key}")
}

test "the showroom bench's bag" {
  expect bag(Build.showroom()) == [
    "16 m8-bolt", "16 m8-nut", "16 m8-washer", "24 m6-bolt", "4 m6-nut", "10 m5-screw",
    "18 m4-screw", "6 coach-screw", "10 wood-screw",
  ]
}

test "timber legs take longer bolts, and coach screws for the casters" {
  expect bag(Build.showroom().choosing(:timber).choosing(:no_drawers)) == [
    "4 m8-bolt", "12 m8-long-bolt", "16 m8-nut", "16 m8-washer", "4 m6-bolt", "10 m5-screw",
    "24 coach-screw", "10 wood-screw",
  ]
}

test "the uprights come with a pegboard or a lamp" {
  bare = Build.showroom().choosing(:open_back).choosing(:sockets)
  expect Part.upright.quantity(bare) == 0
  expect Part.upright.quantity(bare.choosing(each(:pegboard, :lamp))) == 2
}
