// What shoppers are expected to take from one crate.
import ./clock { day_of }
import ./produce { Percent }
import ./section { DailySales, max_daily_sales }
import ./week { Day, Week, max_trade }

// How much of a day's sales have been made by each hour since opening. There's a rush before
// lunch, and a larger one after work.
const percent_sold: [Percent; 13] = [0, 4, 11, 21, 32, 40, 45, 50, 56, 65, 78, 92, 100]

const most_in_a_day = max_daily_sales * max_trade / 100

// `sold_before` has the sales before each of the first eight days, so that they're added up once.
pub type Forecast {
  pub readonly daily_sales: DailySales,
  pub readonly bruising: Percent,
  pub readonly week: Week,
  sold_before: [Int; 8],
}
  claim @sold_before[0] == 0
  claim every day in 0..8 { 0 <= @sold_before[day] <= day * most_in_a_day }
  claim every day in 0..7 {
    @sold_before[day + 1] == @sold_before[day] + sold_within(24, @week.on(day), @daily_sales)
  }

// The pieces that shoppers want in one hour, and those that they bruise while choosing.
pub data Demand { wanted: Size, bruised: Size }

// The sales in a day's first hours. Rounding a running total, and not each hour, makes a whole day
// add up to exactly its sales.
fn sold_within(hours: Size, day: Day, daily_sales: DailySales) -> Int {
  claim 0 <= result <= most_in_a_day

  whole_day = (daily_sales * day.trade + 50) / 100
  whole_day * percent_sold[min(hours, day.hours.length)] / 100
}

pub fn Forecast.new(daily_sales: DailySales, bruising: Percent, take week: Week) -> Forecast {
  claim result.daily_sales == daily_sales and result.bruising == bruising and result.week == week

  var sold_before = [0; 8]
  for day in 0..7 {
    sold_before[day + 1] = sold_before[day] + sold_within(24, week.on(day), daily_sales)
  }

  Forecast { daily_sales, bruising, week, sold_before }
}

pub fn Forecast.sales_by(self, hour: Size) -> Int {
  claim 0 <= result <= (hour + 1) * most_in_a_day

  day = day_of(hour)
  day / 7 * @sold_before[7]
    + @sold_before[day % 7]
    + sold_within(hour % 24, @week.on(day), @daily_sales)
}

fn Forecast.bruises(self, sales: Int) -> Int { sales * @bruising / 100 }
pub fn Forecast.bruised_by(self, hour: Size) -> Int { @bruises(@sales_by(hour)) }

// All the pieces that would have left the crate by this hour, if it never ran out.
pub fn Forecast.taken_by(self, hour: Size) -> Int {
  sales = @sales_by(hour)
  sales + @bruises(sales)
}

pub proof fn Forecast.never_falls(self, hour: u16) {
  claim @taken_by(hour) <= @taken_by(Int(hour) + 1)
}

pub proof fn Forecast.never_falls_between(self, from: u16, to: u16) {
  require from <= to

  claim @taken_by(from) <= @taken_by(to)

  if from < to {
    @never_falls_between(from, to - 1)
    @never_falls(to - 1)
  }
}

pub proof fn Forecast.rests_while_shut(self, hour: u16) {
  require hour % 24 >= @week.on(hour / 24).hours.length

  claim @sales_by(Int(hour) + 1) == @sales_by(hour)
}

// The demand from this hour to the next.
pub fn Forecast.during(self, hour: Size) -> Demand {
  claim result.wanted == @sales_by(hour + 1) - @sales_by(hour)
  claim result.bruised == @bruised_by(hour + 1) - @bruised_by(hour)
  claim result.wanted + result.bruised == @taken_by(hour + 1) - @taken_by(hour)

  (before, after) = (@sales_by(hour), @sales_by(hour + 1))
  Demand { wanted: after - before, bruised: @bruises(after) - @bruises(before) }
}

test "every day sells exactly its figure, and the night sells nothing" (
  daily_sales: DailySales,
  bruising: Percent,
) {
  forecast = Forecast(daily_sales, bruising, Week {})
  for opening in [0, 24, 120, 168] {
    day = List.filled_by(24, hour => forecast.during(opening + hour).wanted)
    expect day[..12].sum() == forecast.daily_sales and day[12..].sum() == 0
  }
}
