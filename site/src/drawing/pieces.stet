// The model of a bench, piece by piece.
import ../rules/options { Build }
import ../rules/parts { Part }
import ./accessories
import ./frame
import ./solids { Solid, Vector }

// `approach` is how far from its place the piece is drawn in the step that fits it, and `exploded`
// is how far in the exploded drawing.
pub data Piece { solids: List<Solid>, approach: Vector, exploded: Vector }

pub fn of(part: Part, build: Build) -> List<Piece> {
  if not part.is_in(build) { return [] }
  match part {
    :worktop => [frame.worktop(build)]
    :steel_frame | :sleeve_frame | :timber_frame => sides.map(side => frame.leg_frame(build, side))
    :inner_leg => corners.map(((side, face)) => frame.inner_leg(build, side, face))
    :rail => sides.map(face => frame.rail(build, face))
    :bearer => [frame.bearer(build)]
    :stretcher => sides
      .filter(face => face < 0.0 or build.has(:shelf))
      .map(face => frame.stretcher(build, face))
    :foot => corners.map(((side, face)) => frame.foot(build, side, face))
    :brake_caster => sides.map(side => frame.caster(build, side, 1.0))
    :plain_caster => sides.map(side => frame.caster(build, side, -1.0))
    :lift_caster => corners.map(((side, face)) => frame.lift_caster(build, side, face))
    :pedal => sides.map(side => frame.pedal(build, side))
    :cabinet => accessories.cabinets(build)
    :runner => accessories.runners(build)
    :drawer => accessories.drawers(build)
    :shelf => [accessories.shelf(build)]
    :upright => sides.map(side => accessories.upright(build, side))
    :pegboard => [accessories.pegboard(build)]
    :power_strip => [accessories.power_strip()]
    :lamp_arm => sides.map(side => accessories.lamp_arm(build, side))
    :lamp => [accessories.lamp(build)]
    :cable_hook => [accessories.cable_hook(build)]
  }
}

// A `side` is 1 for the right and -1 for the left. A `face` is 1 for the front and -1 for the back.
pub const sides: List<F64> = [1.0, -1.0]
const corners: List<(F64, F64)> = [(1.0, 1.0), (-1.0, 1.0), (1.0, -1.0), (-1.0, -1.0)]
