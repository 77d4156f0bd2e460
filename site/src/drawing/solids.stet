// The blocks that the bench is modeled from, in centimeters. x runs to the right, y toward the
// front and z up, from the middle of the worktop's underside.

pub data Vector { x: F64 = 0.0, y: F64 = 0.0, z: F64 = 0.0 }

pub fn Vector.plus(self, other: Vector) -> Vector {
  Vector { x: @x + other.x, y: @y + other.y, z: @z + other.z }
}

pub fn Vector.times(self, factor: F64) -> Vector {
  Vector { x: @x * factor, y: @y * factor, z: @z * factor }
}

pub data Extent { low: F64, high: F64 }

pub fn between(a: F64, b: F64) -> Extent { Extent { low: min(a, b), high: max(a, b) } }

pub fn around(middle: F64, reach: F64) -> Extent { between(middle - reach, middle + reach) }

pub fn Extent.size(self) -> F64 { @high - @low }

pub fn Extent.at(self, fraction: F64) -> F64 { @low + @size() * fraction }

// Extents that only touch count as apart, whatever rounding has done to them.
pub fn Extent.is_below(self, other: Extent) -> Bool { @high <= other.low + 0.001 }

pub fn Extent.overlaps(self, other: Extent) -> Bool {
  not @is_below(other) and not other.is_below(self)
}

fn Extent.moved(self, by: F64) -> Extent { Extent { low: @low + by, high: @high + by } }

fn Extent.mirrored(self) -> Extent { Extent { low: -@high, high: -@low } }

pub type Material = wood | paint | zinc | rubber | enamel

// What's drawn in a solid's box.
pub type Form = block | tray | perforated | sockets | wheel | disc

pub data Solid { x: Extent, y: Extent, z: Extent, material: Material, form: Form }

pub fn solid(x: Extent, y: Extent, z: Extent, material: Material, form: Form = :block) -> Solid {
  Solid { x, y, z, material, form }
}

// A point in the solid's box, by how far it is along each side.
pub fn Solid.at(self, x: F64, y: F64, z: F64) -> Vector {
  Vector { x: @x.at(x), y: @y.at(y), z: @z.at(z) }
}

pub fn Solid.center(self) -> Vector { @at(0.5, 0.5, 0.5) }

pub fn Solid.moved(self, by: Vector) -> Solid {
  Solid { ..self, x: @x.moved(by.x), y: @y.moved(by.y), z: @z.moved(by.z) }
}

// The speck of the solid that arrives first, when it comes to its place from this far away.
pub fn Solid.tip(self, away: Vector) -> Solid {
  Solid { ..self, x: @x.tip(away.x), y: @y.tip(away.y), z: @z.tip(away.z) }
}

fn Extent.tip(self, away: F64) -> Extent {
  around(if away > 0.0 { @low } else if away < 0.0 { @high } else { @at(0.5) }, 0.0)
}

// Rolls the bench over sideways, so that its front still faces the reader.
pub fn Solid.upside_down(self) -> Solid { Solid { ..self, x: @x.mirrored(), z: @z.mirrored() } }
