// Chooses the fix for a finding: the best of the proposed changes that's safe. What's proposed, and
// how it's ranked, needs no proof, since a poor proposal can only make a fix less useful.
import ./change { Change }
import ./checks { Finding, findings, is_blocked }
import ./clock { round_times }
import ./design { Design }
import ./display { Display }
import ./furniture { Crate, Tilt, Width }
import ./layout { Spot }
import ./pile { Pile }
import ./plan { Plan }
import ./produce { Produce }
import ./ripening { is_ripened }
import ./section { Section }
import ./week { Weekday }

pub data Fix { label: Text, design: Design }

// All that a fix must keep. No `Change` can break the first two, and `is_no_worse` turns down any
// that would break the others. A fix is only another design, so its plan keeps every rule of a
// plan too.
spec fn is_safe(fixed: Design, before: Plan) -> Bool {
  fixed.keeps_marks_and_trays_of(before.design)
    and fixed.keeps_week_of(before.design)
    and Plan(fixed).losses() <= before.losses()
    and Plan(fixed).keeps_crates_stocked(before)
}

pub fn fix_for(finding: Finding, plan: Plan) -> Fix? {
  claim if result is some(fix) { is_safe(fix.design, plan) }

  section = finding.display.spot.section
  for change in proposals(finding, plan.design) {
    design = change.make(section.id, plan.design) else continue
    if is_no_worse(Plan(design), plan) { return Fix { label: change.label(section), design } }
  }

  none
}

// Losses alone won't tell, since an empty crate may miss fewer sales than a full one spoils.
fn is_no_worse(fixed: Plan, before: Plan) -> Bool {
  fixed.losses() <= before.losses() and before.displays.all(was => {
    not was.is_stocked() or fixed.displays.any(now => now.id() == was.id() and now.is_stocked())
  })
}

pub fn first_fix(found: [Finding], plan: Plan) -> Fix? {
  claim if result is some(fix) { is_safe(fix.design, plan) }

  for finding in found {
    if fix_for(finding, plan) is some(fix) { return fix }
  }

  none
}

// One fix can call for another, so this also stops if they lead back to an earlier design.
pub fn with_every_fix(design: Design) -> Design {
  claim is_safe(result, Plan(design))

  var plan = Plan(design)
  var seen = List<Design>()
  while not seen.has(plan.design) {
    invariant plan == Plan(plan.design) and is_safe(plan.design, Plan(design))

    seen.push(plan.design)
    fix = first_fix(findings(plan), plan) else break
    plan = Plan(fix.design)
  }

  plan.design
}

// The changes that help with a finding, best first, whatever they cost the other crates.
fn proposals(finding: Finding, design: Design) -> List<Change> {
  display = finding.display
  section = display.spot.section
  match finding.trouble {
    :crushing => if raised_crate(display.pile) is some(crate) { [:use_crate(crate)] } else { [] }
    :ripening => rank_by_clashes(swaps(design), display, design, is_ripened)
    :blocked_mist => {
      changes = swaps(design)
      rank_by_clashes(changes, display, design, (spot, spots) => is_blocked(spot, spots, design))
        + [:turn_mist_off]
    }
    :tray_too_large => []
    :sells_out => {
      changes = crates_and_refills(section, design, round_day: display.only_short_day())
      rank_by_cost(changes, display, design, it => it.closing().missed)
    }
    :spoils => {
      changes = crates_and_refills(section, design)
      rank_by_cost(changes, display, design, it => it.overstock())
    }
    :looks_thin => {
      changes = crates_and_refills(section, design)
      rank_by_cost(changes, display, design, it => 100 - it.average_fullness(design))
    }
  }
}

fn swaps(design: Design) -> List<Change> { design.spots().map(spot => Change.swap_with(spot)) }

// Each crate that there's room for, the careful policy and each round. A round is added on
// `round_day` alone, or else on every day. Of two that do equally well, the earlier is offered.
fn crates_and_refills(
  section: Section,
  design: Design,
  round_day: Weekday? = none,
) -> List<Change> {
  var changes = List<Change>()
  room = section.crate.width.cm + design.free_cm(section.row)
  for width in reverse Width.all {
    if width.cm > room { continue }
    for _, crate in snug_crates(section.produce, Crate { ..section.crate, width }, design.tilt) {
      changes.push(:use_crate(crate))
    }
  }

  changes.push(:use_only_what_sells)
  for oclock in round_times() { changes.push(:add_round(oclock, round_day)) }
  changes
}

// For each number of layers, the crate with the highest false bottom that still holds them.
fn snug_crates(produce: Produce, crate: Crate, tilt: Tilt) -> Map<Int, Crate> {
  var crates = Map<Int, Crate>()
  for cm in 0..=crate.depth.highest_false_bottom() {
    raised = crate.with_false_bottom(cm)
    crates[Pile(produce, raised, tilt).layers] = raised
  }

  crates
}

// The crate that holds this same pile as high as it can go.
fn raised_crate(pile: Pile) -> Crate? {
  snug_crates(pile.produce, pile.crate, pile.tilt).get(pile.layers)
}

// A change that lowers a crate's cost by less than this isn't worth offering.
const least_gain = 3

// A narrower crate leaves bare shelf, which adds to its cost.
const bare_cm_per_point = 6

// A lower score is better.
data Scored { change: Change, score: Int }

fn best_first(scored: [Scored]) -> List<Change> {
  scored.sorted_by(it => it.score).map(it => it.change)
}

// The crates that are ripened by a neighbor, plus those whose mist is held back.
fn clashes(design: Design) -> Int {
  spots = design.spots()
  spots.count(spot => is_ripened(spot, spots))
    + spots.count(spot => is_blocked(spot, spots, design))
}

// The changes that cure this crate, push no crate off the stand and leave fewer
// clashes, in order of how few they leave.
fn rank_by_clashes(
  changes: [Change],
  display: Display,
  design: Design,
  is_troubled: fn(Spot, [Spot]) -> Bool,
) -> List<Change> {
  clashes_now = clashes(design)
  var helpful = List<Scored>()
  for change in changes {
    changed = change.make(display.id(), design) else continue
    spots = changed.spots()
    if spots.any(spot => spot.section.id == display.id() and is_troubled(spot, spots)) { continue }

    score = clashes(changed)
    if score >= clashes_now or changed.crates_pushed_off(design) > 0 { continue }

    helpful.push(Scored { change, score })
  }

  best_first(helpful)
}

// Each percent of sales that's missed or spoiled counts as three points of fullness.
fn cost(display: Display, design: Design) -> Int {
  closing = display.closing()
  expected = max(1, closing.sold + closing.missed)
  lost = (300 * (closing.missed + display.overstock())).ceil_div(expected)
  lost + 100 - display.average_fullness(design)
}

// The changes that lessen this crate's `harm` and its cost, add no clash and push no crate off the
// stand, in order of what the crate then costs.
fn rank_by_cost(
  changes: [Change],
  display: Display,
  design: Design,
  harm: fn(Display) -> Int,
) -> List<Change> {
  (clashes_now, cost_now) = (clashes(design), cost(display, design))
  var helpful = List<Scored>()
  for change in changes {
    changed = change.make(display.id(), design) else continue
    spots = changed.spots()
    spot = spots.first_where(it => it.section.id == display.id()) else continue
    tried = Display(spot, spots, changed)
    bared_cm = max(0, display.pile.crate.width.cm - tried.pile.crate.width.cm)
    score = cost(tried, design) + bared_cm / bare_cm_per_point
    if harm(tried) >= harm(display) or cost_now - score < least_gain { continue }
    if clashes(changed) > clashes_now or changed.crates_pushed_off(design) > 0 { continue }

    helpful.push(Scored { change, score })
  }

  best_first(helpful)
}
