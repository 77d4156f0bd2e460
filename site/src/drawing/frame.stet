// The worktop, and the pieces that hold it up.
import ../rules/options { Build }
import ./pieces { Piece }
import ./solids { Extent, Material, Solid, Vector, around, between, solid }

pub const half_depth = 35.0
pub const leg_y = 28.0
pub const stretcher_top = -58.0

// How far the worktop rises in the exploded drawing, along with all that stands on it.
pub const worktop_lift = 44.0

// How far each end of the frame moves outward in the exploded drawing.
const end_spread = 30.0

pub fn half_width(build: Build) -> F64 {
  if build.has(:wide) { 100.0 } else { 75.0 }
}

pub fn leg_x(build: Build) -> F64 { half_width(build) - 10.0 }

fn leg_reach(build: Build) -> F64 {
  if build.has(:timber) { 4.0 } else { 2.5 }
}

pub fn between_legs(build: Build) -> Extent { around(0.0, leg_x(build) - leg_reach(build)) }

fn frame_bottom(build: Build) -> F64 {
  if build.has(:adjustable) { -66.0 } else { -78.0 }
}

fn leg_bottom(build: Build) -> F64 {
  if build.has(:adjustable) { -86.0 } else { -78.0 }
}

fn material(build: Build) -> Material {
  if build.has(:timber) { :wood } else { :paint }
}

pub fn worktop(build: Build) -> Piece {
  slab = solid(around(0.0, half_width(build)), around(0.0, half_depth), between(0.0, 4.5), :wood)
  Piece { solids: [slab], approach: Vector {}, exploded: Vector { z: worktop_lift } }
}

pub fn leg_frame(build: Build, side: F64) -> Piece {
  (x, reach) = (side * leg_x(build), leg_reach(build))
  height = between(0.0, frame_bottom(build))
  across = around(0.0, leg_y - reach)
  Piece {
    solids: [
      solid(around(x, reach), around(leg_y, reach), height, material(build)),
      solid(around(x, reach), around(-leg_y, reach), height, material(build)),
      solid(around(x, reach - 0.5), across, between(0.0, -5.0), material(build)),
      solid(around(x, reach - 0.5), across, around(stretcher_top - 2.5, 2.5), material(build)),
    ],
    approach: Vector { z: -20.0 },
    exploded: Vector { x: side * end_spread },
  }
}

pub fn inner_leg(build: Build, side: F64, face: F64) -> Piece {
  height = between(frame_bottom(build), leg_bottom(build))
  Piece {
    solids: [
      solid(
        around(side * leg_x(build), 1.9),
        around(face * leg_y, 1.9),
        height,
        :zinc,
        form: :perforated,
      ),
    ],
    approach: Vector { z: -14.0 },
    exploded: Vector { x: side * end_spread, z: -10.0 },
  }
}

pub fn rail(build: Build, face: F64) -> Piece {
  Piece {
    solids: [
      solid(between_legs(build), around(face * leg_y, 1.5), between(0.0, -6.0), material(build)),
    ],
    approach: Vector { z: -24.0 },
    exploded: Vector { z: 8.0 },
  }
}

pub fn bearer(build: Build) -> Piece {
  Piece {
    solids: [
      solid(around(0.0, 2.0), around(0.0, leg_y - 1.5), between(0.0, -5.0), material(build)),
    ],
    approach: Vector { z: -26.0 },
    exploded: Vector { z: 18.0 },
  }
}

pub fn stretcher(build: Build, face: F64) -> Piece {
  height = around(stretcher_top - 2.5, 2.5)
  Piece {
    solids: [solid(between_legs(build), around(face * leg_y, 1.5), height, material(build))],
    approach: Vector { y: face * 22.0 },
    exploded: Vector { z: -32.0 },
  }
}

// Where the exploded drawing puts whatever is under a leg.
fn below_leg(build: Build, side: F64) -> Vector {
  Vector { x: side * end_spread, z: if build.has(:adjustable) { -20.0 } else { -14.0 } }
}

pub fn foot(build: Build, side: F64, face: F64) -> Piece {
  (x, y, z) = (side * leg_x(build), face * leg_y, leg_bottom(build))
  Piece {
    solids: [
      solid(around(x, 4.0), around(y, 4.0), between(z - 4.0, z - 6.0), :rubber, form: :disc),
      solid(around(x, 1.0), around(y, 1.0), between(z, z - 4.0), :zinc, form: :disc),
    ],
    approach: Vector { z: -16.0 },
    exploded: below_leg(build, side),
  }
}

// A wheel in its fork, which hangs from the point given.
fn wheel(x: F64, y: F64, z: F64) -> List<Solid> {
  [
    solid(around(x, 5.5), around(y, 1.8), between(z - 2.0, z - 13.0), :rubber, form: :wheel),
    solid(around(x, 4.5), around(y, 4.0), between(z, z - 1.0), :zinc),
    solid(around(x, 1.8), between(y + 1.8, y + 2.4), between(z - 1.0, z - 9.0), :zinc),
    solid(around(x, 1.8), between(y - 1.8, y - 2.4), between(z - 1.0, z - 9.0), :zinc),
  ]
}

// The front casters have brakes.
pub fn caster(build: Build, side: F64, face: F64) -> Piece {
  (x, y, z) = (side * leg_x(build), face * leg_y, leg_bottom(build))
  var blocks = wheel(x, y, z)
  if face > 0.0 {
    blocks.push(solid(around(x, 1.8), between(y + 2.4, y + 9.0), around(z - 4.0, 0.6), :enamel))
  }

  Piece { solids: blocks, approach: Vector { z: -16.0 }, exploded: below_leg(build, side) }
}

pub fn lift_caster(build: Build, side: F64, face: F64) -> Piece {
  (x, y, z) = (side * (leg_x(build) + leg_reach(build)), face * leg_y, leg_bottom(build) + 9.0)
  bracket = solid(between(x, x + side * 13.0), around(y, 2.0), between(z, z + 3.0), :zinc)
  Piece {
    solids: wheel(x + side * 8.0, y, z) + [bracket],
    approach: Vector { x: side * 14.0 },
    exploded: Vector { x: side * (end_spread + 14.0) },
  }
}

pub fn pedal(build: Build, side: F64) -> Piece {
  (x, z) = (side * (leg_x(build) + leg_reach(build) + 14.5), leg_bottom(build) + 10.5)
  Piece {
    solids: [solid(around(x, 1.5), around(0.0, leg_y + 2.0), around(z, 1.5), :enamel)],
    approach: Vector { x: side * 28.0 },
    exploded: Vector { x: side * (end_spread + 28.0) },
  }
}
