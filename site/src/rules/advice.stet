// Looks for one change that helps with a finding, by trying the likely ones. A fix is only another
// design, so it can't break a rule, as long as it keeps the manager's dry marks and trays.
import ./checks { Finding, findings, is_blocked }
import ./clock { RoundTime, round_times, time_text }
import ./design { Design }
import ./display { Display }
import ./furniture { Crate, Tilt, Width }
import ./layout { Spot }
import ./pile { Pile }
import ./plan { Plan }
import ./produce { Produce }
import ./ripening { is_ripened }
import ./section { Section }
import ./week { Weekday }

// A change that lowers a crate's cost by less than this isn't worth offering.
const least_gain = 3

// A narrower crate leaves bare shelf, which adds to its cost.
const bare_cm_per_point = 6

pub data Fix { label: Text, design: Design }

// A lower score is better.
data Scored { fix: Fix, score: Int }

// The best fix that doesn't raise the whole stand's losses, or empty any crate.
pub fn fix_for(finding: Finding, plan: Plan) -> Fix? {
  claim if finding.is_about(plan.design) and result is some(fix) {
    fix.design.keeps_marks_and_trays_of(plan.design)
  }

  claim if result is some(fix) { fix.design.keeps_week_of(plan.design) }
  claim if result is some(fix) { Plan(fix.design).losses() <= plan.losses() }
  claim if result is some(fix) { Plan(fix.design).keeps_crates_stocked(plan) }

  for fix in candidates(finding, plan.design) {
    if is_harmless(Plan(fix.design), plan) { return fix }
  }

  none
}

// Losses alone won't tell, since an empty crate may miss fewer sales than a full one spoils.
fn is_harmless(fixed: Plan, before: Plan) -> Bool {
  fixed.losses() <= before.losses() and before.displays.all(was => {
    not was.is_stocked() or fixed.displays.any(now => now.id() == was.id() and now.is_stocked())
  })
}

// The changes that help with a finding, best first, whatever they cost the other crates.
fn candidates(finding: Finding, design: Design) -> List<Fix> {
  claim if finding.is_about(design) {
    every fix in result { fix.design.keeps_marks_and_trays_of(design) }
  }

  claim every fix in result { fix.design.keeps_week_of(design) }

  display = finding.display
  section = display.spot.section
  match finding.trouble {
    :crushing => if raise_pile(section, display.pile, design) is some(fix) { [fix] } else { [] }
    :ripening => swaps(section, design, (spot, spots) => is_ripened(spot, spots))
    :blocked_mist => {
      unmisted = design.with_section(Section { ..section, wants_mist: false })
      swaps(section, design, (spot, spots) => is_blocked(spot, spots, design))
        + [Fix { label: "Turn its mist off", design: unmisted }]
    }
    :tray_too_large => []
    :sells_out =>
      restocks(display, design, it => it.closing().missed, round_day: display.only_short_day())
    :spoils => restocks(display, design, it => it.overstock())
    :looks_thin => restocks(display, design, it => 100 - it.average_fullness(design))
  }
}

pub fn first_fix(found: [Finding], plan: Plan) -> Fix? {
  claim if (every it in found { it.is_about(plan.design) }) and result is some(fix) {
    fix.design.keeps_marks_and_trays_of(plan.design)
  }

  claim if result is some(fix) { fix.design.keeps_week_of(plan.design) }
  claim if result is some(fix) { Plan(fix.design).losses() <= plan.losses() }
  claim if result is some(fix) { Plan(fix.design).keeps_crates_stocked(plan) }

  for finding in found {
    if fix_for(finding, plan) is some(fix) { return fix }
  }

  none
}

// One fix can call for another, so this also stops if they lead back to an earlier design.
pub fn with_every_fix(design: Design) -> Design {
  claim result.keeps_marks_and_trays_of(design) and result.keeps_week_of(design)
  claim Plan(result).losses() <= Plan(design).losses()
  claim Plan(result).keeps_crates_stocked(Plan(design))

  var mended = design
  var seen = List<Design>()
  while not seen.has(mended) {
    seen.push(mended)
    plan = Plan(mended)
    fix = first_fix(findings(plan), plan) else break
    mended = fix.design
  }

  mended
}

// For each number of layers, the crate with the highest false bottom that still holds them.
fn snug_crates(produce: Produce, crate: Crate, tilt: Tilt) -> Map<Int, Crate> {
  var crates = Map<Int, Crate>()
  for cm in 0..=crate.depth.highest_false_bottom() {
    raised = crate.with_false_bottom(cm)
    crates[Pile(produce, raised, tilt).layers] = raised
  }

  crates
}

fn raise_pile(section: Section, pile: Pile, design: Design) -> Fix? {
  crates = snug_crates(pile.produce, pile.crate, pile.tilt)
  change_crate(section, try crates.get(pile.layers), design)
}

fn change_crate(section: Section, crate: Crate, design: Design) -> Fix {
  bottom = if crate.false_bottom_cm == 0 {
    "no false bottom"
  } else {
    "a false bottom of {crate.false_bottom_cm} cm"
  }

  Fix {
    label: if crate.width == section.crate.width {
      "Use {bottom}"
    } else {
      "Use a {crate.width.cm} cm crate with {bottom}"
    },
    design: design.with_section(Section { ..section, crate }),
  }
}

fn clashes(design: Design) -> Int {
  spots = design.spots()
  spots.count(spot => is_ripened(spot, spots))
    + spots.count(spot => is_blocked(spot, spots, design))
}

fn best_first(scored: [Scored]) -> List<Fix> {
  claim every fix in result { scored.any(it => it.fix == fix) }

  scored.sorted_by(it => it.score).map(it => it.fix)
}

// A swap has to cure this section, push no crate off the stand, and leave fewer clashes.
fn swaps(section: Section, design: Design, is_troubled: fn(Spot, [Spot]) -> Bool) -> List<Fix> {
  claim if design.sections.has(section) {
    every fix in result { fix.design.keeps_marks_and_trays_of(design) }
  }

  claim every fix in result { fix.design.keeps_week_of(design) }

  clashes_now = clashes(design)
  var found = List<Scored>()
  for other in design.spots() {
    invariant if design.sections.has(section) {
      every it in found { it.fix.design.keeps_marks_and_trays_of(design) }
    }

    invariant every it in found { it.fix.design.keeps_week_of(design) }

    swapped = design.with_swap(section, other.section)
    spots = swapped.spots()
    if spots.any(spot => spot.section.id == section.id and is_troubled(spot, spots)) { continue }

    score = clashes(swapped)
    if score < clashes_now and swapped.crates_pushed_off(design) == 0 {
      found.push(Scored {
        fix: Fix { label: "Swap with the {other.name()}", design: swapped },
        score,
      })
    }
  }

  best_first(found)
}

// Each percent of sales that's missed or spoiled counts as three points of fullness.
fn cost(display: Display, design: Design) -> Int {
  closing = display.closing()
  expected = max(1, closing.sold + closing.missed)
  lost = (300 * (closing.missed + display.overstock())).ceil_div(expected)
  lost + 100 - display.average_fullness(design)
}

// The changes that lessen `harm`, in order of how well off they leave the crate overall. A round is
// added on `round_day` alone, or else on every day.
fn restocks(
  display: Display,
  design: Design,
  harm: fn(Display) -> Int,
  round_day: Weekday? = none,
) -> List<Fix> {
  claim if design.sections.has(display.spot.section) {
    every fix in result { fix.design.keeps_marks_and_trays_of(design) }
  }

  claim every fix in result { fix.design.keeps_week_of(design) }

  clashes_now = clashes(design)
  to_beat = cost(display, design) - least_gain + 1
  var found = List<Scored>()
  for fix in restocking_options(display.spot.section, design, round_day) {
    invariant if design.sections.has(display.spot.section) {
      every it in found { it.fix.design.keeps_marks_and_trays_of(design) }
    }

    invariant every it in found { it.fix.design.keeps_week_of(design) }

    spots = fix.design.spots()
    spot = spots.first_where(it => it.section.id == display.id()) else continue
    tried = Display(spot, spots, fix.design)
    bared_cm = max(0, display.pile.crate.width.cm - tried.pile.crate.width.cm)
    score = cost(tried, design) + bared_cm / bare_cm_per_point
    if harm(tried) >= harm(display) or score >= to_beat { continue }
    if clashes(fix.design) > clashes_now or fix.design.crates_pushed_off(design) > 0 { continue }

    found.push(Scored { fix, score })
  }

  best_first(found)
}

fn restocking_options(section: Section, design: Design, round_day: Weekday?) -> List<Fix> {
  claim if design.sections.has(section) {
    every fix in result { fix.design.keeps_marks_and_trays_of(design) }
  }

  claim every fix in result { fix.design.keeps_week_of(design) }

  var options = List<Fix>()
  room = section.crate.width.cm + design.free_cm(section.row)
  for width in reverse Width.all {
    if width.cm > room { continue }
    for _, crate in snug_crates(section.produce, Crate { ..section.crate, width }, design.tilt) {
      options.push(change_crate(section, crate, design))
    }
  }

  options.push(Fix {
    label: "Top up with only what will sell",
    design: Design { ..design, policy: :what_sells },
  })

  for oclock in round_times() { options.push(add_round(oclock, round_day, design)) }
  options
}

fn add_round(oclock: RoundTime, round_day: Weekday?, design: Design) -> Fix {
  label = "Add a round at {time_text(oclock)}"
  weekday = round_day else return Fix { label, design: design.with_round(oclock, true) }
  Fix {
    label: "{label} on {weekday.label}",
    design: Design { ..design, week: design.week.with_round(weekday, oclock) },
  }
}
