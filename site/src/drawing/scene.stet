// Lays out one figure: the exploded drawing, or the bench as it stands at some step.
import ../rules/draft { Draft }
import ../rules/options { Build }
import ../rules/parts { Part }
import ./balloons { Balloon }
import ./camera { Camera, Point, back_to_front }
import ./faces { Face }
import ./pieces
import ./solids { Solid, Vector }

// What a figure shows. The `fitted` parts are in place. The `loose` ones are drawn away from their
// places and have callouts. `explosion` runs from 0 to 1, and is none in a step's figure.
pub data Subject {
  build: Build,
  fitted: List<Part> = [],
  loose: List<Part>,
  explosion: F64? = none,
  is_upside_down: Bool = false,
}

pub fn Subject.exploded(build: Build, explosion: F64) -> Subject {
  Subject { build, loose: Part.all.filter(part => part.is_in(build)), explosion }
}

pub fn Subject.assembled(build: Build) -> Subject { Subject.exploded(build, 0.0) }

pub fn Subject.at_step(draft: Draft, at: Size) -> Subject {
  require at < draft.steps.size

  // A figure shows the parts that have been fitted by the end of its step, and no others.
  claim every part: Part {
    (result.fitted.has(part) or result.loose.has(part))
      == draft.steps[..at + 1].any(it => it.fits(part))
  }

  step = draft.steps[at]
  Subject {
    build: draft.build,
    fitted: Part.all.filter(
      part => not step.fits(part) and draft.steps[..at].any(it => it.fits(part))
    ),
    loose: Part.all.filter(part => step.fits(part)),
    is_upside_down: step.picture == :upside_down,
  }
}

pub data Shape { part: Part, material: solids.Material, faces: List<Face> }
pub data Outline { part: Part, path: Text }
pub data Line { from: Point, to: Point }

// The shapes are in the order to paint them. The outlines go over them, and are of the loose parts
// that are wholly hidden. Each guide leads from a loose piece to its place.
pub data Scene {
  size: Point,
  shapes: List<Shape>,
  outlines: List<Outline>,
  guides: List<Line>,
  balloons: List<Balloon>,
}

// One solid of a part, where the figure has it. A piece's first solid may have a guide.
type Placed { part: Part, solid: Solid, guide: (Vector, Vector)? }

pub fn Scene.of(subject: Subject) -> Scene {
  size = if subject.explosion is none {
    Point { x: 330.0, y: 260.0 }
  } else {
    Point { x: 600.0, y: 620.0 }
  }

  placed = (subject.fitted + subject.loose).flat_map(part => subject.place(part))
  all = placed.map(it => it.solid)
  camera = Camera.framing(all, size, 18.0)
  shapes = back_to_front(all).map(at => Shape {
    part: placed[at].part,
    material: all[at].material,
    faces: faces.of(all[at], camera),
  })

  guides = placed
    .filter_map(it => it.guide)
    .map(((from, to)) => Line { from: camera.project(from), to: camera.project(to) })

  // Until the bench is fully apart, some of its parts are hidden.
  called_out = if (subject.explosion else 1.0) < 1.0 { List<Part>() } else { subject.loose }
  (found, outlines) = call_out(called_out, placed, camera, size)
  Scene { size, shapes, outlines, guides, balloons: found }
}

// A worktop by itself does, and so do a few other parts.
pub fn Subject.looks_the_same_either_way_up(self) -> Bool {
  // Any other part is above or below the worktop, which saves drawing nearly every figure.
  shown = @fitted + @loose
  if shown.has(:worktop) and shown.size > 1 { return false }
  Scene.of(self).marks()
    == Scene.of(Subject { ..self, is_upside_down: not @is_upside_down }).marks()
}

// What's drawn, to a tenth of a unit, and in no order, since turning over swaps left and right.
fn Scene.marks(self) -> List<Text> {
  painted = @shapes.flat_map(shape => shape.faces.map(face => "{shape.part.name} {face.path}"))
  lines = @guides + @balloons.map(it => Line { from: it.center, to: it.target })
  (painted + lines.map(it => "{faces.coordinates(it.from)} {faces.coordinates(it.to)}")).sorted()
}

fn Subject.place(self, part: Part) -> List<Placed> {
  var placed = List<Placed>()
  is_loose = @loose.has(part)

  // In the exploded drawing everything has moved, so a guide would lead to thin air.
  has_guides = is_loose and @explosion is none
  for piece in pieces.of(part, @build) {
    away = if @explosion is some(amount) { piece.exploded.times(amount) } else { piece.approach }
    for at, solid in piece.solids {
      tip = solid.tip(away)
      placed.push(Placed {
        part,
        solid: @posed(if is_loose { solid.moved(away) } else { solid }),
        guide: if has_guides and at == 0 {
          (@posed(tip.moved(away)).center(), @posed(tip).center())
        } else {
          none
        },
      })
    }
  }

  placed
}

fn Subject.posed(self, solid: Solid) -> Solid {
  if @is_upside_down { solid.upside_down() } else { solid }
}

// A part that's wholly hidden is outlined, or its balloon would seem to point at some other part.
fn call_out(
  parts: [Part],
  placed: [Placed],
  camera: Camera,
  size: Point,
) -> (List<Balloon>, List<Outline>) {
  all = placed.map(it => it.solid)
  var found = List<Balloon>(), outlines = List<Outline>()
  for part in parts {
    own = placed.filter(it => it.part == part).map(it => it.solid)
    first = own.first() else continue  // A draft may fit a part that the build lacks.
    in_sight = balloons.anchor(own, all)
    if in_sight is none {
      outlines.push(Outline { part, path: own.map(it => faces.edges(it, camera)).join("") })
    }

    target = camera.project(in_sight else first.at(0.5, 1.0, 0.5))
    center = balloons.place(target, found, all, camera, size)
    found.push(Balloon { part, center, target })
  }

  (found, outlines)
}
