// Plays out the trading of one crate, and decides what each round puts in it.
import json { Json }
import ./clock { Days, RoundTime }
import ./forecast { Forecast }
import ./ledger { Ledger }
import ./ripening { Life }
import ./section { PiecesPerTray }

// How far a round tops a crate up.
pub table Policy | label: Str {
  what_sells     | "Only what will sell"
  heaped         | "All that fits"
}

Policy is Json

pub data Terms {
  capacity: Size,
  life: Life,
  forecast: Forecast,
  rounds: List<RoundTime>,
  policy: Policy,
  pieces_per_tray: PiecesPerTray,
}

pub fn Terms.is_round(self, hour: Size) -> Bool { @forecast.week.is_round(hour, @rounds) }

// The pieces that shoppers will take before anything that's put out at this hour spoils.
fn Terms.sellable(self, hour: Size) -> Int {
  @forecast.taken_by(hour + @life) - @forecast.taken_by(hour)
}

// The most that a round at this hour may fill the crate to.
pub fn Terms.level(self, hour: Size) -> Size {
  match @policy {
    :what_sells => min(@capacity, @sellable(hour))
    :heaped => @capacity
  }
}

// The pieces that a round brings to a crate which holds this many. One more tray may come nearer to
// the level, but it's never brought, since anything over the level wouldn't fit or wouldn't sell.
fn Terms.to_bring(self, hour: Size, held: Size) -> Size {
  room = max(0, @level(hour) - held)
  room - room % @pieces_per_tray
}

// Returns the ledger for each hour of these days, as it is after that hour's round.
pub fn play_out(terms: Terms, days: Days) -> List<Ledger> {
  claim result.size == terms.forecast.week.last_hour(days) + 1
  claim every ledger in result { ledger.remaining <= terms.capacity }

  // Stock only arrives at opening and on a round, so a sheet of the rounds misses none of it.
  claim result[0].refills == 0
  claim every hour in 1..result.size {
    result[hour].opening == result[0].opening
      and (terms.is_round(hour) or result[hour].refills == result[hour - 1].refills)
  }

  // It arrives in whole trays.
  claim result[0].opening % terms.pieces_per_tray == 0
  claim every hour in 1..result.size {
    (result[hour].refills - result[hour - 1].refills) % terms.pieces_per_tray == 0
  }

  // A round holds back no tray that would both fit and sell.
  claim every hour in 0..result.size {
    if terms.is_round(hour) {
      result[hour].remaining + terms.pieces_per_tray > min(terms.capacity, terms.sellable(hour))
    }
  }

  claim if terms.policy == :heaped {
    every hour in 0..result.size {
      if terms.is_round(hour) {
        result[hour].remaining + terms.pieces_per_tray > terms.capacity
      }
    }
  }

  // Shoppers take no more than was forecast, so spoiled fruit can't pass for sold or bruised.
  claim every hour, ledger in result {
    ledger.sold + ledger.missed == terms.forecast.sales_by(hour)
      and ledger.bruised <= terms.forecast.bruised_by(hour)
  }

  // A sale is missed only once all that was in the crate has sold.
  claim every hour in 1..result.size {
    (before, after) = (result[hour - 1], result[hour])
    after.missed == before.missed or after.sold == before.sold + before.remaining
  }

  // A piece is thrown out only at the end of its life.
  claim every hour in 1..result.size {
    result[hour].spoiled == result[hour - 1].spoiled
      or (hour >= terms.life and result[hour].gone() == result[hour - terms.life].received())
  }

  // Every piece has left the crate by the end of its life.
  claim every hour in terms.life..result.size {
    result[hour].gone() >= result[hour - terms.life].received()
  }

  claim if terms.policy == :what_sells {
    every ledger in result { ledger.spoiled == 0 }
  }

  // A plan may end before anything has had time to spoil, so that alone would allow any overstock.
  claim if terms.policy == :what_sells {
    every hour, ledger in result { ledger.remaining <= max(0, terms.sellable(hour)) }
  }

  // What's left at the last closing will be taken before it spoils too.
  claim if terms.policy == :what_sells {
    last = result.size - 1
    every hour in 0..=last {
      result[hour].received() - result[last].gone()
        <= max(0, terms.forecast.taken_by(hour + terms.life) - terms.forecast.taken_by(last))
    }
  }

  // Nothing is sold, missed or bruised in an hour that has no shoppers.
  claim every hour in 1..result.size {
    (before, after) = (result[hour - 1], result[hour])
    if terms.forecast.sales_by(hour) == terms.forecast.sales_by(hour - 1) {
      after.sold == before.sold
        and after.missed == before.missed
        and after.bruised == before.bruised
    }
  }

  var ledger = Ledger(terms.to_bring(0, 0))
  var ledgers: List<Ledger> = [ledger]
  for hour in 1..=terms.forecast.week.last_hour(days) {
    invariant ledgers.size == hour and ledger == ledgers[hour - 1]

    // The hours' demands add up to the forecast's running totals.
    invariant every past, it in ledgers {
      it.sold + it.missed == terms.forecast.sales_by(past)
        and it.bruised <= terms.forecast.bruised_by(past)
    }

    // Whatever is left of each hour's stock will still be taken before it spoils.
    invariant if terms.policy == :what_sells {
      every past in 0..hour {
        demand = terms.forecast.taken_by(past + terms.life) - terms.forecast.taken_by(hour - 1)
        ledgers[past].spoiled == 0
          and ledgers[past].received() - ledger.gone() <= min(ledger.remaining, max(0, demand))
      }
    }

    proof terms.forecast.never_falls(u16(hour - 1 + terms.life))
    ledger.trade(terms.forecast.during(hour - 1))
    if hour >= terms.life { ledger.spoil_first(ledgers[hour - terms.life].received()) }
    if terms.is_round(hour) { ledger.refill(terms.to_bring(hour, ledger.remaining)) }
    prove if terms.policy == :what_sells { ledger.remaining <= max(0, terms.sellable(hour)) }
    ledgers.push(ledger)
  }

  ledgers
}
