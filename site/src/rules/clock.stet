// Shop time. An `hour` counts from opening on the first day, and goes on through the nights. An
// `oclock` is a time of day.

pub const opens_at = 8
pub const hours_open = 12
pub const max_days = 7

pub type Days = Int where 1 <= it <= max_days

// The times at which the manager can add a refill round. There's always one at opening.
pub type RoundTime = Int where opens_at < it < opens_at + hours_open

pub fn round_times() -> List<RoundTime> {
  List.filled_by(hours_open - 1, i => RoundTime(opens_at + 1 + i))
}

// The times stay in order, and aren't repeated.
pub fn with_time(rounds: [RoundTime], oclock: RoundTime, is_made: Bool) -> List<RoundTime> {
  round_times().filter(time => if time == oclock { is_made } else { rounds.has(time) })
}

pub fn day_of(hour: Size) -> Size { hour / 24 }
pub fn oclock_of(hour: Size) -> Int { (hour + opens_at) % 24 }

pub fn time_text(oclock: Int) -> Text { "{oclock.zero_pad(2)}:00" }
