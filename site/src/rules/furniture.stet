// The stands, and the crates that go on them.
import json { Json }

pub const max_tilt = 30
pub const max_rows = 3

// Every crate is this long from front to back.
pub const crate_length_cm = 40

// Each shelf begins this far above the back of the one before.
pub const step_cm = 14

// A nozzle stands at the back of its crate, this far above the rim.
pub const nozzle_cm = 7

// A false bottom has to leave this much wall to hold the fruit in.
const lip_cm = 4

// The slope of the shelves, in degrees.
pub type Tilt = Int where 0 <= it <= max_tilt

// Row 0 is the lowest, and the nearest to the shopper.
pub type Row = Int where 0 <= it < max_rows

pub table Stand | label: Str    | rows: Size | width_cm: Size | has_water: Bool {
  cart          | "Market cart" | 2          | 180            | false
  bench         | "Bench"       | 1          | 240            | true
  island        | "Island"      | 2          | 240            | true
  tiers         | "Three tiers" | 3          | 240            | true
}

pub table Width | cm: Size {
  half          | 30
  standard      | 60
  wide          | 90
  double        | 120
}

pub table Depth | cm: Size {
  shallow       | 12
  medium        | 20
  deep          | 28
}

pub fn Depth.highest_false_bottom(self) -> Size { @cm - lip_cm }

pub data Crate { width: Width, depth: Depth, false_bottom_cm: Size = 0 }
  where false_bottom_cm <= depth.highest_false_bottom()

Stand is Json
Width is Json
Depth is Json
Crate is Json

// The false bottom is lowered if it wouldn't fit the new depth.
pub fn Crate.with_depth(self, depth: Depth) -> Crate {
  Crate {
    width: @width,
    depth,
    false_bottom_cm: min(@false_bottom_cm, depth.highest_false_bottom()),
  }
}

pub fn Crate.with_false_bottom(self, cm: Size) -> Crate {
  Crate { ..self, false_bottom_cm: min(cm, @depth.highest_false_bottom()) }
}
