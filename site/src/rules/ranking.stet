// Scores changes by how much they help one crate, and drops those that don't help enough.
import ./change { Change }
import ./checks { is_blocked }
import ./design { Design }
import ./display { Display }
import ./layout { Spot }
import ./ripening { is_ripened }

// A change that lowers a crate's cost by less than this isn't worth offering.
const least_gain = 3

// A narrower crate leaves bare shelf, which adds to its cost.
const bare_cm_per_point = 6

// A lower score is better.
data Scored { change: Change, score: Int }

fn best_first(scored: [Scored]) -> List<Change> {
  scored.sorted_by(it => it.score).map(it => it.change)
}

// The crates that are ripened by a neighbor, plus those whose mist is held back.
fn clashes(design: Design) -> Int {
  spots = design.spots()
  spots.count(spot => is_ripened(spot, spots))
    + spots.count(spot => is_blocked(spot, spots, design))
}

// The changes that cure this crate, push no crate off the stand and leave fewer
// clashes, in order of how few they leave.
pub fn rank_by_clashes(
  changes: [Change],
  display: Display,
  design: Design,
  is_troubled: fn(Spot, [Spot]) -> Bool,
) -> List<Change> {
  clashes_now = clashes(design)
  var helpful = List<Scored>()
  for change in changes {
    changed = change.make(display.id(), design) else continue
    spots = changed.spots()
    if spots.any(spot => spot.section.id == display.id() and is_troubled(spot, spots)) { continue }

    score = clashes(changed)
    if score >= clashes_now or changed.crates_pushed_off(design) > 0 { continue }

    helpful.push(Scored { change, score })
  }

  best_first(helpful)
}

// Each percent of sales that's missed or spoiled counts as three points of fullness.
fn cost(display: Display, design: Design) -> Int {
  closing = display.closing()
  expected = max(1, closing.sold + closing.missed)
  lost = (300 * (closing.missed + display.overstock())).ceil_div(expected)
  lost + 100 - display.average_fullness(design)
}

// The changes that lessen this crate's `harm` and its cost, add no clash and push no crate off the
// stand, in order of what the crate then costs.
pub fn rank_by_cost(
  changes: [Change],
  display: Display,
  design: Design,
  harm: fn(Display) -> Int,
) -> List<Change> {
  (clashes_now, cost_now) = (clashes(design), cost(display, design))
  var helpful = List<Scored>()
  for change in changes {
    changed = change.make(display.id(), design) else continue
    spots = changed.spots()
    spot = spots.first_where(it => it.section.id == display.id()) else continue
    tried = Display(spot, spots, changed)
    bared_cm = max(0, display.pile.crate.width.cm - tried.pile.crate.width.cm)
    score = cost(tried, design) + bared_cm / bare_cm_per_point
    if harm(tried) >= harm(display) or cost_now - score < least_gain { continue }
    if clashes(changed) > clashes_now or changed.crates_pushed_off(design) > 0 { continue }

    helpful.push(Scored { change, score })
  }

  best_first(helpful)
}
