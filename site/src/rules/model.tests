// The week as README.md describes it, an hour at a time. It calls none of the rules.
import ./clock { RoundTime }
import ./week { Day, Week }

// The percentage of a day's sales that's made in each hour from 08:00.
const hourly_percent = [4, 7, 10, 11, 8, 5, 5, 6, 9, 13, 14, 8]

fn day_at(week: Week, hour: Int) -> Day {
  var weekday = Int(week.first)
  for _ in 0..hour / 24 {
    weekday = if weekday == 6 { 0 } else { weekday + 1 }
  }

  week.days[weekday]
}

// Whether the shop is open from this hour to the next.
pub fn is_trading(week: Week, hour: Int) -> Bool {
  hours = day_at(week, hour).hours
  oclock = hour % 24 + 8
  (hours == :all_day and oclock < 20) or (hours == :morning and oclock < 13)
}

pub fn last_closing(week: Week, days: Int) -> Int {
  var hour = days * 24
  while not is_trading(week, hour - 1) { hour -= 1 }
  hour
}

pub fn has_round(week: Week, daily: [RoundTime], hour: Int) -> Bool {
  chosen = daily + day_at(week, hour).rounds
  is_trading(week, hour) and (hour % 24 == 0 or chosen.any(oclock => oclock == hour % 24 + 8))
}

// The pieces that shoppers want in each of the first `count` hours.
pub fn wanted(week: Week, daily_sales: Int, count: Int) -> List<Int> {
  List.filled_by(count, hour => {
    if not is_trading(week, hour) { return 0 }
    hundredths = daily_sales * day_at(week, hour).trade
    sales = hundredths / 100 + if hundredths % 100 >= 50 { 1 } else { 0 }
    sales * hourly_percent[..hour % 24 + 1].sum() / 100
      - sales * hourly_percent[..hour % 24].sum() / 100
  })
}

// The pieces that they bruise in each of those hours.
pub fn bruised(sales: [Int], percent: Int) -> List<Int> {
  var sold = 0
  var bruises = List<Int>()
  for pieces in sales {
    bruises.push((sold + pieces) * percent / 100 - sold * percent / 100)
    sold += pieces
  }

  bruises
}
