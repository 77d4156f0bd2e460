// The pieces that hang under the worktop or stand on it.
import ../rules/options { Build }
import ./frame { between_legs, half_depth, half_width, leg_x, leg_y, stretcher_top, worktop_lift }
import ./pieces { Piece, sides }
import ./solids { Extent, Vector, around, between, solid }

const cabinet_top = -6.0
const cabinet_reach = 22.0
const cabinet_front = leg_y + 1.5
const cabinet_drop = -6.0
const drawer_height = 12.0

fn cabinet_centers(build: Build) -> List<F64> {
  right = between_legs(build).high - cabinet_reach - 2.0
  if build.has(:six_drawers) { [right, -right] } else { [right] }
}

fn drawers_in_cabinet(build: Build) -> Int {
  if build.has(:one_drawer) { 1 } else { 3 }
}

fn drawer_top(row: Int) -> F64 { cabinet_top - 1.0 - F64(row) * drawer_height }

// The middle of each drawer's top edge, as its x and z.
fn drawer_places(build: Build) -> List<(F64, F64)> {
  cabinet_centers(build)
    .flat_map(x => List.filled_by(drawers_in_cabinet(build), row => (x, drawer_top(row))))
}

pub fn cabinets(build: Build) -> List<Piece> {
  depth = around(0.0, cabinet_front)
  inside = between(drawer_top(0), drawer_top(drawers_in_cabinet(build)))
  cabinet_centers(build).map(x => Piece {
    solids: [
      solid(around(x, cabinet_reach), depth, around(inside.high + 0.5, 0.5), :paint),
      solid(around(x, cabinet_reach), depth, around(inside.low - 0.5, 0.5), :paint),
      solid(around(x + cabinet_reach - 0.5, 0.5), depth, inside, :paint),
      solid(around(x - cabinet_reach + 0.5, 0.5), depth, inside, :paint),
      solid(around(x, cabinet_reach - 1.0), around(depth.low + 0.5, 0.5), inside, :paint),
    ],
    approach: Vector { y: 66.0 },
    exploded: Vector { z: cabinet_drop },
  })
}

pub fn runners(build: Build) -> List<Piece> {
  depth = between(-20.0, cabinet_front)
  drawer_places(build).flat_map(((x, top)) => sides.map(side => Piece {
    solids: [
      solid(around(x + side * (cabinet_reach - 1.5), 0.5), depth, around(top - 6.0, 1.4), :zinc),
    ],
    approach: Vector { y: 56.0 },
    exploded: Vector { y: 56.0, z: cabinet_drop },
  }))
}

pub fn drawers(build: Build) -> List<Piece> {
  drawer_places(build).map(((x, top)) => Piece {
    solids: [
      solid(
        around(x, cabinet_reach - 0.5),
        around(cabinet_front + 0.75, 0.75),
        around(top - 6.0, 5.6),
        :enamel,
      ),
      solid(
        around(x, cabinet_reach - 2.0),
        between(-20.0, cabinet_front),
        around(top - 6.0, 4.5),
        :zinc,
        form: :tray,
      ),
      solid(around(x, 9.0), around(cabinet_front + 2.5, 1.0), around(top - 4.0, 0.7), :zinc),
    ],
    approach: Vector { y: 40.0 - top * 0.8 },
    exploded: Vector { y: 112.0 - top * 0.5, z: cabinet_drop },
  })
}

pub fn shelf(build: Build) -> Piece {
  Piece {
    solids: [
      solid(between_legs(build), around(0.0, leg_y + 1.5), around(stretcher_top + 1.0, 1.0), :wood),
    ],
    approach: Vector { y: 24.0, z: 14.0 },
    exploded: Vector { z: -14.0 },
  }
}

const upright_top = 76.0
const upright_depth = between(-half_depth - 3.0, -half_depth)

fn upright_width(build: Build, side: F64) -> Extent { around(side * leg_x(build), 2.0) }

pub fn upright(build: Build, side: F64) -> Piece {
  Piece {
    solids: [solid(upright_width(build, side), upright_depth, between(-6.0, upright_top), :paint)],
    approach: Vector { z: 22.0 },
    exploded: Vector { x: side * 14.0, y: -22.0, z: worktop_lift },
  }
}

pub fn pegboard(build: Build) -> Piece {
  width = around(0.0, leg_x(build) + 2.0)
  Piece {
    solids: [
      solid(width, around(0.5 - half_depth, 0.5), between(18.0, 66.0), :zinc, form: :perforated),
    ],
    approach: Vector { y: 28.0 },
    exploded: Vector { z: worktop_lift + 8.0 },
  }
}

pub fn power_strip() -> Piece {
  Piece {
    solids: [
      solid(around(0.0, 28.0), around(-30.0, 3.0), between(4.5, 12.0), :enamel, form: :sockets),
    ],
    approach: Vector { y: 12.0, z: 14.0 },
    exploded: Vector { y: 10.0, z: worktop_lift + 10.0 },
  }
}

pub fn lamp_arm(build: Build, side: F64) -> Piece {
  Piece {
    solids: [
      solid(
        upright_width(build, side),
        between(upright_depth.low, 2.0),
        around(upright_top + 1.5, 1.5),
        :paint,
      ),
    ],
    approach: Vector { z: 24.0 },
    exploded: Vector { x: side * 14.0, y: -22.0, z: worktop_lift + 20.0 },
  }
}

pub fn lamp(build: Build) -> Piece {
  Piece {
    solids: [
      solid(
        around(0.0, leg_x(build) + 2.0),
        between(-8.0, 1.0),
        around(upright_top - 1.75, 1.75),
        :enamel,
      ),
    ],
    approach: Vector { y: 14.0, z: 14.0 },
    exploded: Vector { z: worktop_lift + 26.0 },
  }
}

pub fn cable_hook(build: Build) -> Piece {
  (x, depth) = (half_width(build), around(0.0, 2.5))
  Piece {
    solids: [
      solid(between(x, x + 1.0), depth, between(4.0, -9.0), :zinc),
      solid(between(x + 1.0, x + 7.0), depth, between(-8.0, -9.0), :zinc),
      solid(between(x + 7.0, x + 8.0), depth, between(-4.0, -9.0), :zinc),
    ],
    approach: Vector { x: 20.0 },
    exploded: Vector { x: 24.0, z: worktop_lift },
  }
}
