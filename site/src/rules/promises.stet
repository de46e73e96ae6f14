// What README.md promises, claimed of any Plan that the page could read, under the headings that it
// has there. The spec functions look like copies of the code. They're kept apart from it on
// purpose, so that one slip can't change both.
import ./design { Design }
import ./display { Display }
import ./layout { Spot }
import ./misting { reaches }
import ./plan { Plan }
import ./produce { Produce }
import ./ripening { is_ripened, ripens }
import ./week { Day }

// ---- The stand and its piles ----
// That the plan is the one asked for is claimed on `Plan`.

spec fn what_fits(display: Display) -> Int {
  display.pile.columns * display.pile.ranks * display.pile.layers
}

// A part layer counts as a whole one, and each degree of tilt as 1.5 mm.
pub proof fn no_pile_crushes(plan: Plan, display: Display, hour: Size) {
  require plan.displays.has(display) and hour < display.ledgers.size

  spec piece = display.spot.section.produce.piece()
  spec pile = display.pile
  claim pile.columns * piece.width <= display.spot.section.crate.width.cm * 10
  claim pile.ranks * piece.length <= 400
  claim display.ledgers[hour].remaining <= what_fits(display)
  claim 2 * pile.layers * piece.height + 3 * plan.design.tilt <= 2 * piece.bears
}

// ---- The week ----
// What a change to it may do is claimed in week.stet.

// Hour 0 is 08:00 on the first day.
spec fn day_at(design: Design, hour: Int) -> Day {
  design.week.days[(Int(design.week.first) + hour / 24) % 7]
}

// Whether the shop is shut from this hour to the next.
spec fn is_shut(design: Design, hour: Int) -> Bool {
  match day_at(design, hour).hours {
    :all_day => hour % 24 + 8 >= 20
    :morning => hour % 24 + 8 >= 13
    :closed => true
  }
}

// A half goes up, and 40% of a day's sales are made by 13:00.
spec fn sales_on(design: Design, display: Display, day: Int) -> Int {
  today = day_at(design, day * 24)
  whole_day = (display.spot.section.daily_sales * today.trade + 50) / 100
  match today.hours {
    :all_day => whole_day
    :morning => whole_day * 40 / 100
    :closed => 0
  }
}

pub proof fn every_hour_is_planned(plan: Plan, display: Display) {
  require plan.displays.has(display)

  // The plan ends at the last closing within its days.
  spec last = plan.design.last_hour()
  claim display.ledgers.size == last + 1
  claim 1 <= last < plan.design.days * 24 and not is_shut(plan.design, last - 1)
  claim every hour in last..plan.design.days * 24 { is_shut(plan.design, hour) }
}

pub proof fn each_day_has_the_expected_sales(plan: Plan, display: Display, day: Int) {
  require plan.displays.has(display) and 0 <= day < plan.design.days
  require not is_shut(plan.design, day * 24)

  spec today = day_at(plan.design, day * 24)
  spec opening = display.ledgers[day * 24]
  spec closing = display.ledgers[day * 24 + if today.hours == :morning { 5 } else { 12 }]
  claim display.ledgers[0].sold + display.ledgers[0].missed == 0
  claim closing.sold + closing.missed - opening.sold - opening.missed
    == sales_on(plan.design, display, day)

  spec forecast = display.terms.forecast
  spec end = day * 24 + if today.hours == :morning { 5 } else { 12 }
  prove forecast.sales_by(0) == 0
  prove end < display.ledgers.size
  prove opening.sold + opening.missed == forecast.sales_by(day * 24)
  prove closing.sold + closing.missed == forecast.sales_by(end)
  prove forecast.sales_by(end) - forecast.sales_by(day * 24) == sales_on(plan.design, display, day)
}

pub proof fn a_shut_shop_does_no_trade(plan: Plan, display: Display, hour: Size) {
  require plan.displays.has(display) and 1 <= hour < display.ledgers.size

  spec before = display.ledgers[hour - 1]
  spec after = display.ledgers[hour]
  claim if is_shut(plan.design, hour) { after.refills == before.refills }
  claim if is_shut(plan.design, hour - 1) {
    after.sold == before.sold and after.bruised == before.bruised and after.missed == before.missed
  }

  if is_shut(plan.design, hour - 1) { display.terms.forecast.rests_while_shut(u16(hour - 1)) }
}

// What will sell goes by this forecast, for however many weeks after the plan.
pub proof fn the_forecast_follows_the_week(plan: Plan, display: Display, day: u16, hour: u16) {
  require plan.displays.has(display)

  spec forecast = display.terms.forecast
  spec opening = Int(day) * 24
  claim forecast.sales_by(0) == 0
  claim forecast.sales_by(opening + 24) - forecast.sales_by(opening)
    == sales_on(plan.design, display, day)
  claim if is_shut(plan.design, hour) {
    forecast.taken_by(Int(hour) + 1) == forecast.taken_by(hour)
  }

  if is_shut(plan.design, hour) { forecast.rests_while_shut(hour) }
}

// ---- Rounds and trays ----

spec fn has_round(design: Design, hour: Int) -> Bool {
  is_daily = any oclock in design.rounds { oclock == hour % 24 + 8 }
  is_extra = any oclock in day_at(design, hour).rounds { oclock == hour % 24 + 8 }
  not is_shut(design, hour) and (hour % 24 == 0 or is_daily or is_extra)
}

// What shoppers will take from this hour on, before the stock that came at `arrival` spoils.
spec fn what_sells(display: Display, hour: Size, arrival: Size) -> Int {
  forecast = display.terms.forecast
  forecast.taken_by(arrival + display.terms.life) - forecast.taken_by(hour)
}

// What a round would fill this crate to if it were loose.
spec fn level_at(design: Design, display: Display, hour: Size) -> Int {
  if design.policy == :heaped { return what_fits(display) }
  min(what_fits(display), what_sells(display, hour, arrival: hour))
}

pub proof fn stock_arrives_only_on_a_round(plan: Plan, display: Display, hour: Size) {
  require plan.displays.has(display) and 1 <= hour < display.ledgers.size

  claim display.ledgers[0].refills == 0
  claim display.ledgers[hour].opening == display.ledgers[0].opening
  claim has_round(plan.design, hour)
    or display.ledgers[hour].refills == display.ledgers[hour - 1].refills
}

pub proof fn stock_arrives_in_whole_trays(plan: Plan, display: Display, hour: Size) {
  require plan.displays.has(display) and hour < display.ledgers.size

  spec tray = display.spot.section.pieces_per_tray
  spec pieces = if hour == 0 {
    display.ledgers[0].opening
  } else {
    display.ledgers[hour].refills - display.ledgers[hour - 1].refills
  }

  claim pieces % tray == 0

  // The sheet is given these counts.
  claim display.brought_at(hour) == pieces
  claim if display.trays_at(hour) is some(trays) {
    tray > 1 and trays * tray == pieces
  } else {
    tray == 1
  }
}

// Only one number of trays ends at the level, or less than a tray short of it.
pub proof fn a_round_stops_within_a_tray_of_its_level(plan: Plan, display: Display, hour: Size) {
  require plan.displays.has(display) and hour < display.ledgers.size
  require has_round(plan.design, hour)

  spec level = level_at(plan.design, display, hour)
  spec tray = display.spot.section.pieces_per_tray
  claim level - tray < display.ledgers[hour].remaining <= level
  claim if tray == 1 { display.ledgers[hour].remaining == level }

  spec end = hour + display.terms.life
  display.terms.forecast.never_falls_between(u16(hour), u16(end))
}

// ---- Only what will sell ----

pub proof fn a_careful_crate_holds_only_what_will_sell(plan: Plan, display: Display, hour: Size) {
  require plan.displays.has(display) and hour < display.ledgers.size
  require plan.design.policy == :what_sells

  claim display.ledgers[hour].remaining <= max(0, what_sells(display, hour, arrival: hour))
}

pub proof fn only_what_will_sell_spoils_nothing(plan: Plan, display: Display) {
  require plan.displays.has(display) and plan.design.policy == :what_sells

  claim every ledger in display.ledgers { ledger.spoiled == 0 }
  claim display.spoils_later() == 0

  // Whatever is left of any hour's stock at the last closing will be taken within its life.
  spec last = display.ledgers.size - 1
  claim every hour in 0..=last {
    display.ledgers[hour].received() - display.ledgers[last].gone()
      <= max(0, what_sells(display, last, arrival: hour))
  }

  spec forecast = display.terms.forecast
  spec life = display.terms.life
  prove every hour in max(0, last - life)..=last {
    forecast.taken_by(last) <= forecast.taken_by(hour + life)
  } by {
    forecast.never_falls_between(u16(last), u16(hour + life))
  }
}

// ---- Mist ----
// That it never reaches a dry crate is claimed on `Plan`.

spec fn must_stay_dry(display: Display) -> Bool {
  display.spot.section.is_marked_dry or display.spot.section.produce.water == :dry
}

// The distance between two crates as seen from the front, which is negative if they overlap.
spec fn gap_cm(first: Spot, second: Spot) -> Int {
  max(
    second.left - first.left - first.section.crate.width.cm,
    first.left - second.left - second.section.crate.width.cm,
  )
}

pub proof fn a_nozzle_opens_exactly_when_harmless(plan: Plan, nozzle: Display) {
  require plan.displays.has(nozzle)

  spec is_harmless = every target in plan.displays {
    not (must_stay_dry(target) and reaches(nozzle.spot, target.spot, plan.design.tilt))
  }

  claim nozzle.is_spraying
    == (plan.design.stand.has_water and nozzle.spot.section.wants_mist and is_harmless)
}

// This goes by where the crates are, in case `reaches` is too hopeful. The dry crate may be in the
// same row, the next one behind or the next one down, or from 20 degrees in any lower one.
pub proof fn no_nozzle_opens_near_a_dry_crate(plan: Plan, nozzle: Display, dry: Display) {
  require plan.displays.has(nozzle) and plan.displays.has(dry) and must_stay_dry(dry)
  require dry.spot.section.row <= nozzle.spot.section.row + 1
  require dry.spot.section.row >= nozzle.spot.section.row - 1 or plan.design.tilt >= 20
  require gap_cm(nozzle.spot, dry.spot) < 15

  claim not nozzle.is_spraying
}

pub proof fn a_crate_is_wet_exactly_when_sprayed(plan: Plan, target: Display) {
  require plan.displays.has(target)

  claim target.is_wet == any nozzle in plan.displays {
    nozzle.is_spraying and reaches(nozzle.spot, target.spot, plan.design.tilt)
  }
}

// ---- Shelf life ----

spec fn share_an_edge(first: Spot, second: Spot) -> Bool {
  rows_apart = first.section.row - second.section.row
  if rows_apart == 0 { return gap_cm(first, second) == 0 }
  -1 <= rows_apart <= 1 and gap_cm(first, second) < 0
}

// Older pieces leave first, so all that's in a crate has come within one shelf life.
pub proof fn no_piece_outstays_its_life(plan: Plan, display: Display, hour: Size) {
  require plan.displays.has(display) and display.terms.life <= hour < display.ledgers.size

  claim display.ledgers[hour].remaining
    <= display.ledgers[hour].refills - display.ledgers[hour - display.terms.life].refills
}

// The third is taken once, however many such neighbors there are.
pub proof fn just_four_fruits_ripen_peaches_and_apricots(plan: Plan, display: Display) {
  require plan.displays.has(display) and display.spot.section.produce is :peaches | :apricots

  spec has_gas = any other in plan.displays {
    other.spot.section.produce is :apples | :pears | :bananas | :avocados
      and share_an_edge(other.spot, display.spot)
  }

  spec whole_life = 36 * plan.design.climate.life_percent / 100
  claim display.terms.life == if has_gas { whole_life * 2 / 3 } else { whole_life }

  spec spots = plan.design.spots()
  prove every other in spots {
    other.touches(display.spot) == share_an_edge(other, display.spot)
  }

  prove every source: Produce {
    ripens(source, display.produce()) == (source is :apples | :pears | :bananas | :avocados)
  }

  prove has_gas == any other in spots {
    other.touches(display.spot) and ripens(other.section.produce, display.produce())
  }

  prove has_gas == is_ripened(display.spot, spots)
}

// ---- Checks ----

spec fn is_left_empty(design: Design, display: Display, hour: Size) -> Bool {
  has_round(design, hour)
    and display.ledgers[hour].remaining == 0
    and level_at(design, display, hour) > 0
}

// checks.stet claims that "Tray too large" is listed just when there's such an hour.
pub proof fn a_tray_is_blamed_exactly_when_a_round_leaves_none(plan: Plan, display: Display) {
  require plan.displays.has(display)

  spec first = display.first_left_empty()
  claim every hour in 0..(first else display.ledgers.size) {
    not is_left_empty(plan.design, display, hour)
  }

  claim if first is some(hour) {
    hour < display.ledgers.size and is_left_empty(plan.design, display, hour)
  }

  // The manager is given the right level, and is never sent to change a tray that would have
  // fitted.
  claim if first is some(hour) {
    display.terms.level(hour) == level_at(plan.design, display, hour)
      and level_at(plan.design, display, hour) < display.spot.section.pieces_per_tray
  }
}

// ---- Fixes ----
// What they must keep is `is_safe`, in advice.stet.

pub proof fn losses_are_what_spoils_and_what_is_missed(plan: Plan) {
  spec last = plan.design.last_hour()
  claim plan.losses() == plan.displays.sum(it => {
    it.ledgers[last].spoiled + it.spoils_later() + it.ledgers[last].missed
  })
}

// ---- The counts and the sheet ----
// The balance is claimed on `Ledger`, the orders in order.stet, and the word for mist in
// sheet/opening.stet.

pub proof fn the_sheet_has_each_round_once(plan: Plan, hour: Size) {
  spec is_due = hour <= plan.design.last_hour() and has_round(plan.design, hour)
  claim plan.round_hours().has(hour) == is_due
  claim plan.round_hours().count(it => it == hour) <= 1
}

pub proof fn the_sheet_balances(plan: Plan, display: Display) {
  require plan.displays.has(display)

  spec closing = display.ledgers[plan.design.last_hour()]
  claim plan.round_hours().sum(hour => display.brought_at(hour))
    == closing.sold + closing.bruised + closing.spoiled + closing.remaining

  rounds_add_up(display, plan.round_hours(), display.ledgers.size - 1)
}

// If stock arrives only at these hours, then what's brought at them is all that has been received.
proof fn rounds_add_up(display: Display, hours: [Size], until: Size) {
  require until < display.ledgers.size and display.ledgers[0].refills == 0
  require hours.has(0) and every hour in hours { hour <= until }
  require every later in 0..hours.size {
    every earlier in 0..later { hours[earlier] < hours[later] }
  }

  require every hour in 1..=until {
    hours.has(hour) or display.ledgers[hour].refills == display.ledgers[hour - 1].refills
  }

  claim hours.sum(hour => display.brought_at(hour))
    == display.ledgers[0].opening + display.ledgers[until].refills

  if until == 0 {
    // All that's left is the opening stock.
    prove hours == [0]
  } else if hours[hours.size - 1] == until {
    rounds_add_up(display, hours[..hours.size - 1], until - 1)
  } else {
    rounds_add_up(display, hours, until - 1)
  }
}

// ---- Editing and saving ----
// These are claimed on the methods of `Design` and `Section`.
