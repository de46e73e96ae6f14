// Shop time. An `hour` counts from opening on the first day, and goes on through the nights. An
// `oclock` is a time of day.

pub const opens_at = 8
pub const hours_open = 12
pub const max_days = 7

pub type Days = Int where 1 <= it <= max_days

// The times at which the manager can add a refill round. There's always one at opening.
pub type RoundTime = Int where opens_at < it < opens_at + hours_open

pub fn round_times() -> List<RoundTime> {
  List.filled_by(hours_open - 1, i => RoundTime(opens_at + 1 + i))
}

pub fn day_of(hour: Size) -> Size { hour / 24 }
pub fn oclock_of(hour: Size) -> Int { (hour + opens_at) % 24 }

pub fn time_text(oclock: Int) -> Text { "{oclock.zero_pad(2)}:00" }

// Closing time on the last day.
pub fn last_hour(days: Days) -> Size { (days - 1) * 24 + hours_open }

// Each hour at which a shopper could see the stand, from opening to closing.
pub fn open_hours(days: Days) -> List<Size> {
  claim every hour in result { hour <= last_hour(days) }
  claim every hour in 0..=last_hour(days) {
    if hour % 24 <= hours_open { result.has(hour) }
  }

  claim every later in 0..result.size {
    every earlier in 0..later { result[earlier] < result[later] }
  }

  per_day = hours_open + 1
  hours = List.filled_by(days * per_day, i => Size(i / per_day * 24 + i % per_day))
  prove every hour in 0..=last_hour(days) {
    if hour % 24 <= hours_open { hours[hour / 24 * per_day + hour % 24] == hour }
  }

  hours
}

pub fn is_round(hour: Size, rounds: [RoundTime]) -> Bool {
  oclock_of(hour) == opens_at or rounds.any(oclock => oclock == oclock_of(hour))
}

expect open_hours(2)[11..15] == [11, 12, 24, 25]
expect open_hours(3).last() == last_hour(3)
