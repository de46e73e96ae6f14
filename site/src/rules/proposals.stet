// Which changes are worth trying for each trouble. ranking.stet scores them.
import ./change { Change }
import ./checks { Finding, is_blocked }
import ./clock { round_times }
import ./design { Design }
import ./furniture { Crate, Tilt, Width }
import ./pile { Pile }
import ./produce { Produce }
import ./ranking { rank_by_clashes, rank_by_cost }
import ./ripening { is_ripened }
import ./section { Section }
import ./week { Weekday }

// The changes that help with a finding, best first, whatever they cost the other crates.
pub fn proposals(finding: Finding, design: Design) -> List<Change> {
  display = finding.display
  section = display.spot.section
  match finding.trouble {
    :crushing => if raised_crate(display.pile) is some(crate) { [:use_crate(crate)] } else { [] }
    :ripening => rank_by_clashes(swaps(design), display, design, is_ripened)
    :blocked_mist => {
      changes = swaps(design)
      rank_by_clashes(changes, display, design, (spot, spots) => is_blocked(spot, spots, design))
        + [:turn_mist_off]
    }
    :tray_too_large => []
    :sells_out => {
      changes = crates_and_refills(section, design, round_day: display.only_short_day())
      rank_by_cost(changes, display, design, it => it.closing().missed)
    }
    :spoils => {
      changes = crates_and_refills(section, design)
      rank_by_cost(changes, display, design, it => it.overstock())
    }
    :looks_thin => {
      changes = crates_and_refills(section, design)
      rank_by_cost(changes, display, design, it => 100 - it.average_fullness(design))
    }
  }
}

fn swaps(design: Design) -> List<Change> { design.spots().map(spot => Change.swap_with(spot)) }

// Each crate that there's room for, "Only what will sell", and each round. A round is added on
// `round_day` alone, or else on every day. Of two that do equally well, the earlier is offered.
fn crates_and_refills(
  section: Section,
  design: Design,
  round_day: Weekday? = none,
) -> List<Change> {
  var changes = List<Change>()
  room = section.crate.width.cm + design.free_cm(section.row)
  for width in reverse Width.all {
    if width.cm > room { continue }
    for _, crate in snug_crates(section.produce, Crate { ..section.crate, width }, design.tilt) {
      changes.push(:use_crate(crate))
    }
  }

  changes.push(:use_only_what_sells)
  for oclock in round_times() { changes.push(:add_round(oclock, round_day)) }
  changes
}

// For each number of layers, the crate with the highest false bottom that still holds them.
fn snug_crates(produce: Produce, crate: Crate, tilt: Tilt) -> Map<Int, Crate> {
  var crates = Map<Int, Crate>()
  for cm in 0..=crate.depth.highest_false_bottom() {
    raised = crate.with_false_bottom(cm)
    crates[Pile(produce, raised, tilt).layers] = raised
  }

  crates
}

// The crate that holds this same pile as high as it can go.
fn raised_crate(pile: Pile) -> Crate? {
  snug_crates(pile.produce, pile.crate, pile.tilt).get(pile.layers)
}
