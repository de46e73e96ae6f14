// One crate on the stand, with all that happens to it.
import ./clock { day_of }
import ./design { Design }
import ./forecast { Forecast }
import ./layout { Spot }
import ./ledger { Ledger }
import ./misting
import ./pile { Pile }
import ./produce { Percent, Produce }
import ./ripening { is_ripened, shelf_life }
import ./section { loose }
import ./stocking { Terms, play_out }
import ./week { Weekday }

// `ledgers` has an entry for each hour, including those when the shop is shut.
pub type Display {
  pub readonly spot: Spot,
  pub readonly pile: Pile,
  pub readonly is_spraying: Bool,
  pub readonly is_wet: Bool,
  pub readonly terms: Terms,
  pub readonly ledgers: List<Ledger>,
}
  claim @ledgers.size >= 1 and @pile.produce == @spot.section.produce
  claim every ledger in @ledgers {
    @pile.depth_of(ledger.remaining) <= @pile.produce.piece().bears
  }

// Whether this crate is built, watered and traded as the design says.
pub spec fn Display.follows(self, design: Design, spots: [Spot]) -> Bool {
  section = @spot.section
  @pile.crate == section.crate
    and @pile.tilt == design.tilt
    and @is_spraying == misting.is_open(@spot, spots, design.stand, design.tilt)
    and @is_wet == misting.is_wet(@spot, spots, design.stand, design.tilt)
    and @terms.capacity == @pile.columns * @pile.ranks * @pile.layers
    and @terms.life
      == shelf_life(section.produce, design.climate, @is_wet, is_ripened(@spot, spots))
    and @terms.forecast.daily_sales == section.daily_sales
    and @terms.forecast.bruising == section.produce.habits().bruising
    and @terms.forecast.week == design.week
    and @terms.rounds == design.rounds
    and @terms.policy == design.policy
    and @terms.pieces_per_tray == section.pieces_per_tray
    and @ledgers == play_out(@terms, design.days)
}

// `spots` is the whole layout of the design.
pub fn Display.new(spot: Spot, spots: [Spot], design: Design) -> Display {
  claim result.spot == spot and result.ledgers.size == design.last_hour() + 1
  claim result.follows(design, spots)
  claim if spots.has(spot) and spot.section.stays_dry() { not result.is_wet }
  claim if design.policy == :what_sells {
    every ledger in result.ledgers { ledger.spoiled == 0 }
  }

  section = spot.section
  pile = Pile(section.produce, section.crate, design.tilt)
  is_wet = misting.is_wet(spot, spots, design.stand, design.tilt)
  terms = Terms {
    capacity: pile.capacity(),
    life: shelf_life(section.produce, design.climate, is_wet, is_ripened(spot, spots)),
    forecast: Forecast(section.daily_sales, section.produce.habits().bruising, design.week),
    rounds: design.rounds,
    policy: design.policy,
    pieces_per_tray: section.pieces_per_tray,
  }

  is_spraying = misting.is_open(spot, spots, design.stand, design.tilt)
  Display { spot, pile, is_spraying, is_wet, terms, ledgers: play_out(terms, design.days) }
}

pub fn Display.id(self) -> Int { @spot.section.id }
pub fn Display.produce(self) -> Produce { @spot.section.produce }
pub fn Display.closing(self) -> Ledger { @ledgers[@ledgers.size - 1] }

// Whether any piece is put out during the plan.
pub fn Display.is_stocked(self) -> Bool { @ledgers.any(it => it.received() > 0) }

pub fn Display.fullness_at(self, hour: Size) -> Percent { @pile.fullness(@ledgers[hour].remaining) }

pub fn Display.average_fullness(self, design: Design) -> Int {
  hours = design.open_hours()
  hours.sum(hour => Int(@fullness_at(hour))) / hours.size
}

// The pieces that staff bring at this hour. At hour 0, that's the opening stock.
pub fn Display.brought_at(self, hour: Size) -> Int {
  if hour == 0 { return @ledgers[0].opening }
  @ledgers[hour].refills - @ledgers[hour - 1].refills
}

// The trays that those come in, or none if the crate is loose.
pub fn Display.trays_at(self, hour: Size) -> Int? {
  if @terms.pieces_per_tray == loose { return none }
  @brought_at(hour) / @terms.pieces_per_tray
}

// The first hour at which the opening or a round leaves the crate empty, though its level is above
// 0. Only a tray that's larger than the level can do that.
pub fn Display.first_left_empty(self) -> Size? {
  for hour, ledger in @ledgers {
    if ledger.remaining == 0 and @terms.is_round(hour) and @terms.level(hour) > 0 { return hour }
  }

  none
}

// The weekday on which this crate misses sales, if there's just one.
pub fn Display.only_short_day(self) -> Weekday? {
  first = try @ledgers.find_where(it => it.missed > 0)
  last = try @ledgers.find_where(it => it.missed == @closing().missed)
  if day_of(first) != day_of(last) { return none }
  @terms.forecast.week.weekday(day_of(first))
}

// The pieces in the crate that are in the last quarter of their life.
pub fn Display.tired_at(self, hour: Size) -> Int {
  arrived_by = hour - @terms.life * 3 / 4
  if arrived_by < 0 { return 0 }
  max(0, @ledgers[arrived_by].received() - @ledgers[hour].gone())
}

// The pieces that are left at the last closing, and that will spoil unsold as trade goes on. Older
// pieces go first, so that's the largest excess that any hour's stock has when its life ends.
pub fn Display.spoils_later(self) -> Int {
  spec last = @ledgers.size - 1
  claim result == 0 or any hour in max(0, last - @terms.life)..=last {
    @ledgers[hour].received() - @ledgers[last].gone()
      > @terms.forecast.taken_by(hour + @terms.life) - @terms.forecast.taken_by(last)
  }

  end = @ledgers.size - 1
  forecast = @terms.forecast
  var excess = 0
  for hour in max(0, end - @terms.life)..=end {
    left = @ledgers[hour].received() - @closing().gone()
    demand = forecast.taken_by(hour + @terms.life) - forecast.taken_by(end)
    excess = max(excess, left - demand)
  }

  excess
}

// All the pieces that are put out and then spoil, whether or not the plan has ended by then.
pub fn Display.overstock(self) -> Int { @closing().spoiled + @spoils_later() }

// What this crate would waste if it were kept looking full with loose fruit alone.
pub fn Display.solid_heap_waste(self, design: Design) -> Int {
  terms = Terms { ..@terms, capacity: @pile.solid_heap(), policy: :heaped, pieces_per_tray: loose }
  play_out(terms, design.days)[design.last_hour()].waste()
}
