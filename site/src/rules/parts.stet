// The parts that a bench is made of, and how many of each a build has.
import ./options { Build }

// `key` is what a writer calls the part in a passage.
pub table Part | key: Str       | one: Str             | many: Str {
  worktop      | "worktop"      | "worktop"            | "worktops"
  steel_frame  | "steel-frame"  | "steel leg frame"    | "steel leg frames"
  sleeve_frame | "sleeve-frame" | "sleeved leg frame"  | "sleeved leg frames"
  timber_frame | "timber-frame" | "timber leg frame"   | "timber leg frames"
  inner_leg    | "inner-leg"    | "inner leg"          | "inner legs"
  rail         | "rail"         | "top rail"           | "top rails"
  bearer       | "bearer"       | "center bearer"      | "center bearers"
  stretcher    | "stretcher"    | "stretcher"          | "stretchers"
  foot         | "foot"         | "leveling foot"      | "leveling feet"
  brake_caster | "brake-caster" | "braked caster"      | "braked casters"
  plain_caster | "plain-caster" | "plain caster"       | "plain casters"
  lift_caster  | "lift-caster"  | "retractable caster" | "retractable casters"
  pedal        | "pedal"        | "pedal bar"          | "pedal bars"
  cabinet      | "cabinet"      | "drawer cabinet"     | "drawer cabinets"
  runner       | "runner"       | "drawer runner"      | "drawer runners"
  drawer       | "drawer"       | "drawer"             | "drawers"
  shelf        | "shelf"        | "lower shelf"        | "lower shelves"
  upright      | "upright"      | "upright"            | "uprights"
  pegboard     | "pegboard"     | "pegboard"           | "pegboards"
  power_strip  | "power-strip"  | "power strip"        | "power strips"
  lamp_arm     | "lamp-arm"     | "lamp arm"           | "lamp arms"
  lamp         | "lamp"         | "lamp"               | "lamps"
  cable_hook   | "cable-hook"   | "cable hook"         | "cable hooks"
}

pub fn Part.from_key(key: Str) -> Part? { Part.all.first_where(part => part.key == key) }

pub fn Part.quantity(self, build: Build) -> u8 {
  (is_included, count): (Bool, u8) = match self {
    :worktop => (true, 1)
    :steel_frame => (build.has(:steel), 2)
    :sleeve_frame => (build.has(:adjustable), 2)
    :timber_frame => (build.has(:timber), 2)
    :inner_leg => (build.has(:adjustable), 4)
    :rail => (true, 2)
    :bearer => (build.has(:wide), 1)
    :stretcher => (true, if build.has(:shelf) { 2 } else { 1 })
    :foot => (not build.has(:swivel), 4)
    :brake_caster | :plain_caster => (build.has(:swivel), 2)
    :lift_caster => (build.has(:retractable), 4)
    :pedal => (build.has(:retractable), 2)
    :cabinet => (not build.has(:no_drawers), if build.has(:six_drawers) { 2 } else { 1 })
    :runner => (true, 2 * drawer_count(build))
    :drawer => (true, drawer_count(build))
    :shelf => (build.has(:shelf), 1)
    :upright => (build.has(:pegboard) or build.has(:lamp), 2)
    :pegboard => (build.has(:pegboard), 1)
    :power_strip => (not build.has(:no_power), 1)
    :lamp_arm => (build.has(:lamp), 2)
    :lamp => (build.has(:lamp), 1)
    :cable_hook => (not build.has(:no_power) and not build.has(:no_casters), 1)
  }

  if is_included { count } else { 0 }
}

fn drawer_count(build: Build) -> u8 {
  if build.has(:six_drawers) { return 6 }
  if build.has(:three_drawers) { return 3 }
  if build.has(:one_drawer) { 1 } else { 0 }
}

pub fn Part.is_in(self, build: Build) -> Bool { @quantity(build) > 0 }

// The part's name, which is plural if the build has several.
pub fn Part.noun(self, build: Build) -> Text {
  if @quantity(build) > 1 { @many } else { @one }
}
