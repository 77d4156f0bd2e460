// Turns a solid into the SVG paths that show it.
import ./camera { Camera, Point }
import ./solids { Solid, Vector }

pub type Shade = top | front | side | holes
pub data Face { shade: Shade, path: Text }

pub fn of(solid: Solid, camera: Camera) -> List<Face> {
  match solid.form {
    :block => block(solid, camera)
    :tray => block(solid, camera) + [hollow(solid, camera)]
    :perforated => block(solid, camera) + [holes(solid, camera)]
    :sockets => block(solid, camera) + sockets(solid, camera)
    :wheel =>
      cylinder(rim((a, b) => solid.at(a, 1.0, b)), Vector { y: -solid.y.size() }, :front, camera)
    :disc =>
      cylinder(rim((a, b) => solid.at(b, a, 1.0)), Vector { z: -solid.z.size() }, :top, camera)
  }
}

pub fn coordinates(point: Point) -> Text { "{point.x.to_fixed(1)} {point.y.to_fixed(1)}" }

fn line_through(corners: [Vector], camera: Camera) -> Text {
  "M{corners.map(it => coordinates(camera.project(it))).join("L")}"
}

fn polygon(shade: Shade, corners: [Vector], camera: Camera) -> Face {
  Face { shade, path: "{line_through(corners, camera)}Z" }
}

// The nine edges of a solid's box that face the eye. Each is drawn once, so that dashes stay apart.
pub fn edges(it: Solid, camera: Camera) -> Text {
  near = it.at(1.0, 1.0, 1.0)
  (left, back, below) = (it.at(0.0, 1.0, 1.0), it.at(1.0, 0.0, 1.0), it.at(1.0, 1.0, 0.0))
  border = [
    near,
    left,
    it.at(0.0, 0.0, 1.0),
    back,
    it.at(1.0, 0.0, 0.0),
    below,
    it.at(0.0, 1.0, 0.0),
    left,
  ]
  line_through(border, camera) + line_through([back, near, below], camera)
}

fn block(it: Solid, camera: Camera) -> List<Face> {
  near = it.at(1.0, 1.0, 1.0)
  (left, back, below) = (it.at(0.0, 1.0, 1.0), it.at(1.0, 0.0, 1.0), it.at(1.0, 1.0, 0.0))
  [
    polygon(:top, [near, left, it.at(0.0, 0.0, 1.0), back], camera),
    polygon(:front, [near, below, it.at(0.0, 1.0, 0.0), left], camera),
    polygon(:side, [near, back, it.at(1.0, 0.0, 0.0), below], camera),
  ]
}

fn hollow(it: Solid, camera: Camera) -> Face {
  corners = [(0.04, 0.04), (0.96, 0.04), (0.96, 0.98), (0.04, 0.98)]
  polygon(:side, corners.map(((x, y)) => it.at(x, y, 1.0)), camera)
}

const hole_spacing = 5.0

// Each hole is a line of no length, which its round cap draws as a dot.
fn holes(it: Solid, camera: Camera) -> Face {
  columns = (it.x.size() / hole_spacing).to_int_clamped(1, 100)
  rows = (it.z.size() / hole_spacing).to_int_clamped(1, 100)
  var path = ""
  for column in 0..columns {
    for row in 0..rows {
      hole = it.at((F64(column) + 0.5) / F64(columns), 1.0, (F64(row) + 0.5) / F64(rows))
      path.add("M{coordinates(camera.project(hole))}h0")
    }
  }

  Face { shade: :holes, path }
}

fn sockets(it: Solid, camera: Camera) -> List<Face> {
  [0.1, 0.28, 0.46, 0.64, 0.82].map(
    left => polygon(:side, rim((a, b) => it.at(left + a * 0.09, 1.0, 0.17 + b * 0.66)), camera)
  )
}

const rim_corners = 20
pub const full_turn = 6.283185

// A circle that fills the unit square, which `place` puts in space.
fn rim(place: fn(F64, F64) -> Vector) -> List<Vector> {
  List.filled_by(rim_corners, corner => {
    angle = full_turn * F64(corner) / F64(rim_corners)
    place(0.5 + angle.cos() / 2.0, 0.5 + angle.sin() / 2.0)
  })
}

// The outline takes each edge from the far cap if it faces that way, and otherwise from the near
// one. The cap has to run counterclockwise on the screen.
fn cylinder(cap: [Vector], depth: Vector, shade: Shade, camera: Camera) -> List<Face> {
  var outline = List<Vector>()
  for at, corner in cap {
    next = cap[(at + 1) % cap.size]
    (from, to, far) =
      (camera.project(corner), camera.project(next), camera.project(corner.plus(depth)))
    faces_away = (to.x - from.x) * (far.y - from.y) > (to.y - from.y) * (far.x - from.x)
    shift = if faces_away { depth } else { Vector {} }
    outline.extend([corner.plus(shift), next.plus(shift)])
  }

  [polygon(:side, outline, camera), polygon(shade, cap, camera)]
}
