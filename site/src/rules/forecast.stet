// What shoppers are expected to take from one crate.
import ./clock { hours_open }
import ./produce { Percent }
import ./section { DailySales }

// How much of a day's sales have been made by each hour since opening. There's a rush before
// lunch, and a larger one after work.
const percent_sold: [Percent; 13] = [0, 4, 11, 21, 32, 40, 45, 50, 56, 65, 78, 92, 100]

pub data Forecast { daily_sales: DailySales, bruising: Percent }

// The pieces that shoppers want in one hour, and those that they bruise while choosing.
pub data Demand { wanted: Size, bruised: Size }

// Rounding a running total, and not each hour, makes every day add up to exactly its sales.
pub fn Forecast.sales_by(self, hour: Size) -> Int {
  claim if hour % 24 == 0 { result == hour / 24 * @daily_sales }
  claim if hour % 24 >= hours_open { result == (hour / 24 + 1) * @daily_sales }

  @daily_sales * (hour / 24 * 100 + percent_sold[min(hour % 24, hours_open)]) / 100
}

pub fn Forecast.bruised_by(self, hour: Size) -> Int { @sales_by(hour) * @bruising / 100 }

// All the pieces that would have left the crate by this hour, if it never ran out.
pub fn Forecast.taken_by(self, hour: Size) -> Int { @sales_by(hour) + @bruised_by(hour) }

pub proof fn Forecast.never_falls(self, hour: u16) {
  claim @taken_by(hour) <= @taken_by(Int(hour) + 1)
}

// The demand from this hour to the next.
pub fn Forecast.during(self, hour: Size) -> Demand {
  claim result.wanted + result.bruised == @taken_by(hour + 1) - @taken_by(hour)

  Demand {
    wanted: @sales_by(hour + 1) - @sales_by(hour),
    bruised: @bruised_by(hour + 1) - @bruised_by(hour),
  }
}

test "every day sells exactly its figure, and the night sells nothing" (forecast: Forecast) {
  for opening in [0, 24, 120] {
    day = List.filled_by(24, hour => forecast.during(opening + hour).wanted)
    expect day[..12].sum() == forecast.daily_sales and day[12..].sum() == 0
  }
}
