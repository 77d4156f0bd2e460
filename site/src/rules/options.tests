test "there are 864 builds, and each has a code of its own" {
  codes = all_builds().map(build => build.code())
  expect codes.size == 2 * 3 * 4 * 3 * 3 * 2 * 2
  expect Set.of(codes).size == 864
}

test "a code reads back as its build" {
  build = Build.showroom().choosing(:timber).choosing(:no_power)
  expect build.code() == "WB-MT3-C0SP"
  expect Build.from_code(each("WB-MT3-C0SP", "wb-mt3-c0sp", "Wb-mT3-C0sP")) == build
  expect Build.from_code(each("", "WB-MT3-C0S", "WB-MT2-C0SP")) is none
}

test "tags are alternatives within a group, and all needed across groups" {
  build = Build.showroom()
  expect build.matches([])
  expect build.matches([:timber, :steel])
  expect build.matches([:timber, :steel, :shelf])
  expect not build.matches([:timber, :adjustable])
  expect not build.matches([:steel, :no_shelf])
}
