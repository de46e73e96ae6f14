// The shop's week, which repeats. A `day` counts from 0 on the first day, as an `hour` does.
import json { Json }
import ./clock { day_of, oclock_of, time_text }

pub table Weekday | label: Str {
  monday          | "Monday"
  tuesday         | "Tuesday"
  wednesday       | "Wednesday"
  thursday        | "Thursday"
  friday          | "Friday"
  saturday        | "Saturday"
  sunday          | "Sunday"
}

pub data Week { first: Weekday = :monday }

Weekday is Json
Week is Json

pub fn Week.weekday(self, day: Size) -> Weekday { Weekday.all[(Int(@first) + day) % 7] }

pub fn Week.hour_text(self, hour: Size) -> Text {
  "{@weekday(day_of(hour)).label}, {time_text(oclock_of(hour))}"
}

expect [0, 12, 24, 155].map(hour => Week { first: :sunday }.hour_text(hour))
  == ["Sunday, 08:00", "Sunday, 20:00", "Monday, 08:00", "Saturday, 19:00"]
