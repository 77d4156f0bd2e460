// The fasteners, and what the factory packs in a build's bag. The bag follows from the bench's
// parts and not from the manual, so a writer's miscount has something to be checked against.
import ./options { Build }
import ./parts { Part }

pub type Form = bolt | coach_screw | machine_screw | wood_screw | pin | nut | washer

// `key` is what a writer calls the fastener in a passage. The sizes are in millimeters.
pub table Fastener | key: Str       | one: Str        | form: Form     | diameter: F64 | length: F64 {
  m8_bolt          | "m8-bolt"      | "M8 × 60 bolt"  | :bolt          | 8.0           | 60.0
  m8_long_bolt     | "m8-long-bolt" | "M8 × 90 bolt"  | :bolt          | 8.0           | 90.0
  m8_nut           | "m8-nut"       | "M8 nut"        | :nut           | 8.0           | 0.0
  m8_washer        | "m8-washer"    | "M8 washer"     | :washer        | 8.0           | 0.0
  m6_bolt          | "m6-bolt"      | "M6 × 16 bolt"  | :bolt          | 6.0           | 16.0
  m6_nut           | "m6-nut"       | "M6 nut"        | :nut           | 6.0           | 0.0
  m5_screw         | "m5-screw"     | "M5 × 20 screw" | :machine_screw | 5.0           | 20.0
  m4_screw         | "m4-screw"     | "M4 × 10 screw" | :machine_screw | 4.0           | 10.0
  coach_screw      | "coach-screw"  | "coach screw"   | :coach_screw   | 7.0           | 55.0
  wood_screw       | "wood-screw"   | "wood screw"    | :wood_screw    | 4.0           | 30.0
  lock_pin         | "lock-pin"     | "lock pin"      | :pin           | 8.0           | 55.0
}

pub fn Fastener.from_key(key: Str) -> Fastener? {
  Fastener.all.first_where(fastener => fastener.key == key)
}

pub fn Fastener.noun(self, count: Int) -> Text {
  if count == 1 { @one } else { "{@one}s" }
}

// How many of this fastener are in the build's bag.
pub fn Fastener.packed(self, build: Build) -> Int { Part.all.sum(part => @packed_for(part, build)) }

// How many of those are for this part, with all of its pieces.
pub fn Fastener.packed_for(self, part: Part, build: Build) -> Int {
  Int(part.quantity(build)) * @packed_for_one(part, build)
}

pub fn Fastener.packed_for_one(self, part: Part, build: Build) -> u8 {
  needed(part, self, build.has(:timber))
}

// How many of a fastener it takes to fit one piece of a part.
table needed(part: Part, fastener: Fastener, has_timber_legs: Bool) -> u8 {
  :steel_frame or :sleeve_frame  | :coach_screw                      | _     => 3
  :timber_frame                  | :coach_screw                      | _     => 4
  :inner_leg                     | :lock_pin                         | _     => 1
  :rail                          | :m8_bolt                          | false => 4
  :rail                          | :m8_long_bolt                     | true  => 4
  :rail                          | :m8_washer or :m8_nut             | _     => 4
  :stretcher                     | :m8_bolt                          | false => 2
  :stretcher                     | :m8_long_bolt                     | true  => 2
  :stretcher                     | :m8_washer or :m8_nut             | _     => 2
  :bearer                        | :m6_bolt or :m6_nut               | _     => 4
  :brake_caster or :plain_caster | :m6_bolt                          | false => 4
  :brake_caster or :plain_caster | :coach_screw                      | true  => 4
  :lift_caster                   | :m6_bolt                          | false => 3
  :lift_caster                   | :coach_screw                      | true  => 3
  :pedal                         | :m5_screw                         | _     => 2
  :cabinet                       | :m6_bolt or :m6_nut               | _     => 4
  :runner                        | :m4_screw                         | _     => 3
  :shelf                         | :wood_screw                       | _     => 6
  :upright                       | :m8_bolt or :m8_washer or :m8_nut | _     => 2
  :pegboard                      | :m5_screw                         | _     => 6
  :power_strip                   | :wood_screw                       | _     => 2
  :lamp_arm                      | :m6_bolt                          | _     => 2
  :lamp                          | :m5_screw                         | _     => 4
  :cable_hook                    | :wood_screw                       | _     => 2
  _                              | _                                 | _     => 0
}
