// A small design whose figures can be worked out by hand.
import ./rules/design { Design }
import ./rules/furniture { Crate }
import ./rules/section { Section }

const crate = Crate { width: :standard, depth: :medium, false_bottom_cm: 14 }

// Both crates hold two layers: 80 peaches and 96 lemons. Their full line is at 200 mm.
//
// The peaches sell 4, 7, 10, 11, 8, 5, 5, 6, 9, 13, 14 and 8 in the hours from 08:00, and one is
// bruised for each 25 that are sold. The lemons sell half as fast, and don't bruise.
pub const bench = Design {
  stand: :bench,
  tilt: 10,
  days: 2,
  rounds: [14],
  sections: [
    Section { id: 1, row: 0, produce: :peaches, crate, daily_sales: 100 },
    Section { id: 2, row: 0, produce: :lemons, crate, daily_sales: 50 },
  ],
}
