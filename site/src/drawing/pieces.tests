import ../rules/options

test "every build is modeled with as many pieces as its parts list says" {
  for build in options.all_builds() {
    for part in Part.all { expect of(part, build).size == part.quantity(build) }
  }
}

fn collide(a: Solid, b: Solid) -> Bool {
  a.x.overlaps(b.x) and a.y.overlaps(b.y) and a.z.overlaps(b.z)
}

test "nothing in an assembled bench passes through anything else" {
  set_time_limit(120s)
  for build in options.all_builds() {
    all = Part.all.flat_map(part => of(part, build)).flat_map(piece => piece.solids)
    for at, one in all {
      expect all[..at].first_where(other => collide(one, other)) is none
    }
  }
}
