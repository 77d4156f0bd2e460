// Looks at the bench from the front right and a little above, with no perspective.
import ./solids { Solid, Vector, around, solid }

pub data Point { x: F64, y: F64 }

pub fn Point.distance(self, other: Point) -> F64 {
  (across, down) = (@x - other.x, @y - other.y)
  (across * across + down * down).sqrt()
}

// The view's three directions, for a turn of 30° and a tilt of 24°.
const rightward = Vector { x: 0.866025, y: -0.5 }
const downward = Vector { x: 0.203368, y: 0.352244, z: -0.913545 }
const toward_eye = Vector { x: 0.456773, y: 0.791154, z: 0.406737 }

pub type Camera { scale: F64, origin: Point }

pub fn Camera.project(self, place: Vector) -> Point {
  Point {
    x: @origin.x + @scale * (place.x * rightward.x + place.y * rightward.y),
    y: @origin.y + @scale * (place.x * downward.x + place.y * downward.y + place.z * downward.z),
  }
}

// The camera that centers these solids on a canvas of this size, as large as the margin allows.
pub fn Camera.framing(solids: [Solid], size: Point, margin: F64) -> Camera {
  plain = Camera { scale: 1.0, origin: Point { x: 0.0, y: 0.0 } }
  first = solids.first() else return plain
  var low = plain.project(first.center()), high = plain.project(first.center())
  for it in solids {
    low.x = min(low.x, plain.project(it.at(0.0, 1.0, 0.0)).x)
    high.x = max(high.x, plain.project(it.at(1.0, 0.0, 0.0)).x)
    low.y = min(low.y, plain.project(it.at(0.0, 0.0, 1.0)).y)
    high.y = max(high.y, plain.project(it.at(1.0, 1.0, 0.0)).y)
  }

  scale =
    min((size.x - 2.0 * margin) / (high.x - low.x), (size.y - 2.0 * margin) / (high.y - low.y))
  origin = Point {
    x: (size.x - scale * (low.x + high.x)) / 2.0,
    y: (size.y - scale * (low.y + high.y)) / 2.0,
  }

  Camera { scale, origin }
}

// A place far behind the bench that's drawn at this point.
pub fn Camera.backdrop(self, point: Point) -> Vector {
  rightward.times((point.x - @origin.x) / @scale)
    .plus(downward.times((point.y - @origin.y) / @scale))
    .plus(toward_eye.times(-1000.0))
}

// One solid hides some of another if the other would run into it on its way to the eye.
pub fn hides(front: Solid, back: Solid) -> Bool {
  enters = max(
    (front.x.low - back.x.high) / toward_eye.x,
    max((front.y.low - back.y.high) / toward_eye.y, (front.z.low - back.z.high) / toward_eye.z),
  )
  leaves = min(
    (front.x.high - back.x.low) / toward_eye.x,
    min((front.y.high - back.y.low) / toward_eye.y, (front.z.high - back.z.low) / toward_eye.z),
  )
  leaves > max(enters, 0.0) + 0.001
}

pub fn is_hidden(place: Vector, solids: [Solid]) -> Bool {
  speck = solid(around(place.x, 0.0), around(place.y, 0.0), around(place.z, 0.0), :zinc)
  solids.any(it => hides(it, speck))
}

// The solids' positions in the order to paint them, with each after all those that it hides.
pub fn back_to_front(solids: [Solid]) -> List<Int> {
  var is_seen = List.filled(solids.size, false), order = List<Int>()
  for at in 0..solids.size { paint(solids, at, edit is_seen, edit order) }
  order
}

fn paint(solids: [Solid], at: Int, edit is_seen: List<Bool>, edit order: List<Int>) {
  if is_seen[at] { return }
  is_seen[at] = true
  for other in 0..solids.size {
    if not is_seen[other] and hides(solids[at], solids[other]) {
      paint(solids, other, edit is_seen, edit order)
    }
  }

  order.push(at)
}
