// Findings in words, for the checklist and the setup sheet.
import ../rules/checks { Finding }
import ../rules/clock { day_of, oclock_of, time_text }
import ../rules/design { Design }
import ../rules/display { Display }
import ../rules/layout { Spot, row_letter }
import ../rules/misting { dry_in_reach, wetted_by, why_shut }
import ../rules/ripening { ripening_neighbors, shelf_life }
import ../rules/section { Section }
import ./units { centimeters }

fn listed(items: [Text]) -> Text {
  if items.size < 2 { return items.join("") }
  "{items[..items.size - 1].join(", ")} and {items[items.size - 1]}"
}

expect listed(["figs"]) == "figs" and listed(["figs", "pears", "kiwis"]) == "figs, pears and kiwis"

fn names(spots: [Spot]) -> Text { listed(spots.map(spot => spot.name())) }

// These have no code, and their produce may be stocked in another crate.
pub fn describe_left_out(sections: [Section]) -> Text {
  sentences = sections.map(it => {
    "A {it.crate.width.cm} cm crate of {it.produce.name} has no room in row {row_letter(it.row)}, "
      + "so it isn't stocked."
  })

  sentences.join(" ")
}

pub fn describe(finding: Finding, design: Design) -> Text {
  display = finding.display
  predicate = match finding.trouble {
    :crushing => crushing(display)
    :ripening => ripened(display, design)
    :blocked_mist => held_back(display.spot, design)
    :tray_too_large => left_empty(display, design)
    :sells_out => sold_out(display, design)
    :spoils => overstocked(display)
    :looks_thin => "look only {display.average_fullness(design)}% full on average"
  }

  "The {display.spot.name()} {predicate}."
}

fn crushing(display: Display) -> Text {
  pile = display.pile
  "bear only {centimeters(pile.produce.piece().bears)}, so at this tilt the pile stops at "
    + "{pile.layers.with_noun("layer", "layers")} and looks {pile.fullness(pile.capacity())}% full at best"
}

fn ripened(display: Display, design: Design) -> Text {
  undisturbed = shelf_life(display.produce(), design.climate, display.is_wet)
  "last {display.terms.life} hours instead of {undisturbed}, "
    + "because of gas from the {names(ripening_neighbors(display.spot, design.spots()))}"
}

fn held_back(spot: Spot, design: Design) -> Text {
  match why_shut(spot.section, design.stand) {
    :no_water => "get no mist, since this stand has no water"
    :kept_dry => "get no mist, since they're kept dry"
    :dry_neighbor => shut_for_neighbors(spot, design)
  }
}

fn shut_for_neighbors(spot: Spot, design: Design) -> Text {
  spots = design.spots()
  reason = "since it would wet the {names(dry_in_reach(spot, spots, design.tilt))}"
  sources = wetted_by(spot, spots, design.stand, design.tilt)
  if sources.is_empty() { return "get no mist, {reason}" }
  "have their nozzle shut, {reason}. They still get mist from the {names(sources)}"
}

fn time_and_day(hour: Size, design: Design) -> Text {
  "{time_text(oclock_of(hour))} on {design.week.weekday(day_of(hour)).label}"
}

fn left_empty(display: Display, design: Design) -> Text {
  hour = display.first_left_empty() else panic("no round left the crate empty")
  "come in trays of {display.terms.pieces_per_tray}, but only {display.terms.level(hour)} can go out "
    + "at {time_and_day(hour, design)}, so the crate is left empty"
}

fn sold_out(display: Display, design: Design) -> Text {
  hour = display.ledgers.find_where(it => it.missed > 0) else panic("no sale was missed")

  // The sale was missed in the hour before this one, so this hour's round came too late for it.
  shortage = if display.ledgers[hour - 1].received() == 0 {
    "open with none"
  } else {
    "first run out by {time_and_day(hour, design)}"
  }

  "{shortage}, and miss {display.closing().missed.with_noun("sale", "sales")} in all"
}

// The page's figures stop at the last closing, so this says how many they leave out.
fn overstocked(display: Display) -> Text {
  later = display.spoils_later()
  "are overstocked, and {display.overstock()} will spoil before they can sell"
    + if later > 0 { ", counting {later} after the last closing" } else { "" }
}
