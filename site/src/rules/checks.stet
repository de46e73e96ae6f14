// What the manager should know about a plan. None of these breaks a rule, but some are the price
// that the plan paid to keep one.
import ./design { Design }
import ./display { Display }
import ./layout { Spot }
import ./misting { is_open }
import ./pile { Pile }
import ./plan { Plan }
import ./ripening { is_ripened }
import ./section { Section }

// A pile that can never look this full is too low for its crate.
const heaped_percent = 90

// A crate that looks less full than this on average is thin.
const thin_percent = 70

pub table Trouble | title: Str {
  crushing        | "Crushing depth"
  ripening        | "Ripening neighbors"
  blocked_mist    | "Mist held back"
  tray_too_large  | "Tray too large"
  sells_out       | "Sells out"
  spoils          | "Spoils unsold"
  looks_thin      | "Looks thin"
}

pub data Finding { trouble: Trouble, display: Display }

// A finding holds a copy of its section, which is out of date once that has been edited.
pub spec fn Finding.is_about(self, design: Design) -> Bool {
  design.sections.has(@display.spot.section)
}

spec fn lists_large_trays(found: [Finding], displays: [Display]) -> Bool {
  every display in displays {
    display.first_left_empty() is none or found.has(Finding { trouble: :tray_too_large, display })
  }
}

spec fn blames_only_large_trays(found: [Finding]) -> Bool {
  every it in found {
    it.trouble != :tray_too_large or it.display.first_left_empty() is not none
  }
}

pub fn findings(plan: Plan) -> List<Finding> {
  claim every finding in result { finding.is_about(plan.design) }
  claim lists_large_trays(result, plan.displays) and blames_only_large_trays(result)

  spots = plan.design.spots()
  displays = plan.in_order()
  var found = List<Finding>()
  for done, trouble in Trouble.all {
    invariant blames_only_large_trays(found)
    invariant if done > Int(Trouble.tray_too_large) { lists_large_trays(found, displays) }

    for at, display in displays {
      invariant if trouble == :tray_too_large { lists_large_trays(found, displays[..at]) }

      if has_trouble(trouble, display, spots, plan.design) {
        found.push(Finding { trouble, display })
      }
    }
  }

  found
}

// One entry under Checks, and on the sheet. A finding is about a crate that's on the stand, and
// those that have no room share a single warning.
pub type Warning = no_room(sections: List<Section>) | in_crate(finding: Finding)

pub fn warnings(design: Design, found: [Finding]) -> List<Warning> {
  left_out = design.left_out()
  in_crates = found.map(finding => Warning.in_crate(finding))
  if left_out.is_empty() { in_crates } else { [Warning.no_room(left_out)] + in_crates }
}

fn has_trouble(trouble: Trouble, display: Display, spots: [Spot], design: Design) -> Bool {
  match trouble {
    :crushing => stops_short(display.pile)
    :ripening => is_ripened(display.spot, spots)
    :blocked_mist => is_blocked(display.spot, spots, design)
    :tray_too_large => display.first_left_empty() is not none
    :sells_out => display.closing().missed > 0
    :spoils => display.overstock() > 0

    // A pile that stops short looks thin too, but has already been reported.
    :looks_thin => display.average_fullness(design) < thin_percent and not stops_short(display.pile)
  }
}

pub fn stops_short(pile: Pile) -> Bool {
  pile.is_limited_by_crushing() and pile.fullness(pile.capacity()) < heaped_percent
}

pub fn is_blocked(spot: Spot, spots: [Spot], design: Design) -> Bool {
  spot.section.wants_mist and not is_open(spot, spots, design.stand, design.tilt)
}
