// Finds a place for each callout: on the part, where it can be seen, and beside it, in the clear.
import ../rules/parts { Part }
import ./camera { Camera, Point, is_hidden }
import ./faces { full_turn }
import ./solids { Solid, Vector }

pub const radius = 11.0

pub data Balloon { key part: Part, center: Point, target: Point }

// A spot on one of a part's solids that nothing hides, if there's any.
pub fn anchor(own: [Solid], all: [Solid]) -> Vector? {
  for it in own {
    for along in [0.5, 0.8, 0.2, 0.95, 0.05] {
      for spot in [
        it.at(along, 1.0, 0.5),
        it.at(along, 0.5, 1.0),
        it.at(1.0, along, 0.5),
        it.at(0.5, 1.0, along),
      ] {
        if not is_hidden(spot, all) { return spot }
      }
    }
  }

  none
}

const directions = 12
const distances = [30.0, 46.0, 64.0, 86.0]

// The spot near `target` that's least in the way of the solids and of the other balloons.
pub fn place(
  target: Point,
  taken: [Balloon],
  solids: [Solid],
  camera: Camera,
  canvas: Point,
) -> Point {
  var best = target, least_cost = 1000.0
  for distance in distances {
    if distance >= least_cost { break }
    for direction in 0..directions {
      angle = full_turn * (F64(direction) + 0.5) / F64(directions)
      spot = Point { x: target.x + distance * angle.cos(), y: target.y + distance * angle.sin() }
      if not is_on(canvas, spot) or taken.any(it => it.center.distance(spot) < 2.4 * radius) {
        continue
      }

      tangles = taken.count(it => it.tangles_with(spot, target))
      cost = distance + 20.0 * F64(points_covered(spot, solids, camera)) + 60.0 * F64(tangles)
      if cost < least_cost { (best, least_cost) = (spot, cost) }
    }
  }

  best
}

// Two callouts are hard to tell apart if their lines cross, or one's balloon covers the other's
// dot.
fn Balloon.tangles_with(self, center: Point, target: Point) -> Bool {
  lines_cross = is_left_of(center, @center, @target) != is_left_of(target, @center, @target)
    and is_left_of(@center, center, target) != is_left_of(@target, center, target)
  lines_cross or @target.distance(center) < 1.5 * radius
}

fn is_left_of(point: Point, from: Point, to: Point) -> Bool {
  (to.x - from.x) * (point.y - from.y) < (to.y - from.y) * (point.x - from.x)
}

fn is_on(canvas: Point, spot: Point) -> Bool {
  radius < spot.x < canvas.x - radius and radius < spot.y < canvas.y - radius
}

// How much of a balloon would be over the bench, going by its middle and its four edges.
fn points_covered(spot: Point, solids: [Solid], camera: Camera) -> Int {
  [(0.0, 0.0), (radius, 0.0), (-radius, 0.0), (0.0, radius), (0.0, -radius)].count(
    ((x, y)) => is_hidden(camera.backdrop(Point { x: spot.x + x, y: spot.y + y }), solids)
  )
}
