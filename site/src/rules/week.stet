// The shop's week, which repeats. A `day` counts from 0 on the first day, as an `hour` does.
import json { Json }
import ./clock { Days, RoundTime, day_of, hours_open, oclock_of, opens_at, time_text, with_time }

pub table Weekday | label: Str {
  monday          | "Monday"
  tuesday         | "Tuesday"
  wednesday       | "Wednesday"
  thursday        | "Thursday"
  friday          | "Friday"
  saturday        | "Saturday"
  sunday          | "Sunday"
}

// `length` is the hours from opening to closing.
pub table Hours | label: Str | length: Size {
  all_day       | "All day"  | hours_open
  morning       | "Morning"  | 5
  closed        | "Closed"   | 0
}

pub const min_trade = 10
pub const max_trade = 300

// A percentage of a usual day's sales.
pub type Trade = Int where min_trade <= it <= max_trade

// `rounds` are made besides those of every day. They and the trade are kept while it's closed.
pub data Day { hours: Hours = :all_day, trade: Trade = 100, rounds: List<RoundTime> = [] }

// `days` begins with Monday, whichever is first in the plan.
pub data Week { first: Weekday = :monday, days: [Day; 7] = [Day {}; 7] }
  where days[Int(first)].hours != :closed

Weekday is Json
Hours is Json
Day is Json
Week is Json

pub fn Day.with_round(self, oclock: RoundTime, is_made: Bool) -> Day {
  Day { ..self, rounds: with_time(@rounds, oclock, is_made) }
}

pub fn Week.of(self, weekday: Weekday) -> read Day { @days[Int(weekday)] }

pub fn Week.starting_on(self, first: Weekday) -> Week? {
  claim (result is none) == (@of(first).hours == :closed)
  claim if result is some(week) { week.first == first and week.days == @days }

  if @of(first).hours == :closed { return none }
  Week { ..self, first }
}

pub fn Week.with_day(self, weekday: Weekday, day: Day) -> Week? {
  claim (result is none) == (weekday == @first and day.hours == :closed)
  claim if result is some(week) {
    week.first == @first and every other: Weekday {
      week.of(other) == if other == weekday { day } else { @of(other) }
    }
  }

  if weekday == @first and day.hours == :closed { return none }
  var days = @days
  days[Int(weekday)] = day
  Week { ..self, days }
}

pub fn Week.with_round(self, weekday: Weekday, oclock: RoundTime) -> Week {
  @with_day(weekday, @of(weekday).with_round(oclock, true)) else panic("a round closes no day")
}

pub fn Week.weekday(self, day: Size) -> Weekday { Weekday.all[(Int(@first) + day) % 7] }
pub fn Week.on(self, day: Size) -> read Day { @days[(Int(@first) + day) % 7] }

pub fn Week.hour_text(self, hour: Size) -> Text {
  "{@weekday(day_of(hour)).label}, {time_text(oclock_of(hour))}"
}

pub fn Week.open_days(self, days: Days) -> List<Size> {
  claim every day: Size {
    result.has(day) == (day < days and @on(day).hours != :closed)
  }

  claim every later in 0..result.size {
    every earlier in 0..later { result[earlier] < result[later] }
  }

  List.filled_by(days, day => Size(day)).filter(day => @on(day).hours != :closed)
}

// The last closing within these days.
pub fn Week.last_hour(self, days: Days) -> Size {
  claim day_of(result) < days and result % 24 == @on(day_of(result)).hours.length > 0
  claim every day in day_of(result) + 1..days { @on(day).hours == :closed }

  for day in reverse 1..days {
    if @on(day).hours != :closed { return day * 24 + @on(day).hours.length }
  }

  @on(0).hours.length
}

// Whether a shopper could see the stand at this hour, which includes closing time.
fn Week.is_open(self, hour: Size) -> Bool {
  hours = @on(day_of(hour)).hours
  hours != :closed and hour % 24 <= hours.length
}

pub fn Week.open_hours(self, days: Days) -> List<Size> {
  claim every hour: Size {
    result.has(hour) == (hour <= @last_hour(days) and @is_open(hour))
  }

  claim every later in 0..result.size {
    every earlier in 0..later { result[earlier] < result[later] }
  }

  List.filled_by(@last_hour(days) + 1, hour => Size(hour)).filter(hour => @is_open(hour))
}

// There's a round at each opening, and none from closing time on.
pub fn Week.is_round(self, hour: Size, daily_rounds: [RoundTime]) -> Bool {
  day = @on(day_of(hour))
  oclock = oclock_of(hour)
  hour % 24 < day.hours.length
    and (oclock == opens_at
      or daily_rounds.any(it => it == oclock)
      or day.rounds.any(it => it == oclock))
}

expect [0, 12, 24, 155].map(hour => Week { first: :sunday }.hour_text(hour))
  == ["Sunday, 08:00", "Sunday, 20:00", "Monday, 08:00", "Saturday, 19:00"]

expect Week {}.open_hours(2)[11..15] == [11, 12, 24, 25]
expect Week {}.open_hours(3).last() == Week {}.last_hour(3)
