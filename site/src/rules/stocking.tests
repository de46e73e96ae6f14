import ./helpers { random_week }
import ./model
import ./week { Week }

// A hundred a day sell 4, 7, 10, 11, 8, 5, 5, 6, 9, 13, 14 and 8 in the hours from 08:00.
const usual = Terms {
  capacity: 60,
  life: 100,
  forecast: Forecast(100, 0, Week {}),
  rounds: [],
  policy: :what_sells,
  pieces_per_tray: 1,
}

test "sales hollow out a crate, and a round fills it again" {
  day = play_out(Terms { ..usual, rounds: [12] }, 1)
  expect day.map(it => it.remaining) == [60, 56, 49, 39, 60, 52, 47, 42, 36, 27, 14, 0, 0]
  expect (day[12].opening, day[12].refills, day[12].sold, day[12].missed) == (60, 32, 92, 8)
}

test "a crate that's heaped wastes what a careful one never puts out" {
  terms = Terms { ..usual, capacity: 150, life: 26 }
  careful = play_out(terms, 2)[36]
  expect (careful.opening, careful.sold, careful.spoiled) == (111, 200, 0)

  heaped = play_out(Terms { ..terms, policy: :heaped }, 2)
  expect (heaped[25].spoiled, heaped[26].spoiled, heaped[36].sold) == (0, 39, 200)
}

// Adds one tray at a time, for as long as the crate stays within its level.
fn trays_within_level(held: Int, tray: Int, fits: Int, sells: Int, policy: Policy) -> Int {
  level = if policy == :heaped { fits } else { min(fits, sells) }
  var trays = 0
  while held + (trays + 1) * tray <= level { trays += 1 }
  trays
}

// The model keeps the hour at which each piece arrived, where the real code keeps only totals.
test "the ledgers match a crate of single pieces" (
  capacity: u8,
  hours: u8,
  sales: u8,
  rounds: List<RoundTime>,
  policy: Policy,
  seed: u32?,
  days: Days,
  tray: PiecesPerTray,
) {
  pieces_per_tray = each<PiecesPerTray>(1, tray, tray % 12 + 2)
  life = Int(hours) % 50 + 1
  week = if seed is some(number) { random_week(number) } else { Week {} }
  wanted = model.wanted(week, sales, days * 24 + life)
  bruises = model.bruised(wanted, 7)
  forecast = Forecast(sales, 7, week)
  ledgers = play_out(Terms { capacity, life, forecast, rounds, policy, pieces_per_tray }, days)
  expect ledgers.size == model.last_closing(week, days) + 1

  var crate = Deque<Int>()
  var received = 0, sold = 0, bruised = 0, spoiled = 0, missed = 0
  for hour, ledger in ledgers {
    while crate.first() is some(arrival) and hour - arrival >= life {
      _ = crate.pop_front()
      spoiled += 1
    }

    if model.has_round(week, rounds, hour) {
      ahead = wanted[hour..hour + life].sum() + bruises[hour..hour + life].sum()
      trays = trays_within_level(crate.size, pieces_per_tray, capacity, ahead, policy)
      for _ in 0..trays * pieces_per_tray {
        crate.push_back(hour)
        received += 1
      }
    }

    expect (ledger.received(), ledger.remaining) == (received, crate.size)
    expect (ledger.sold, ledger.missed) == (sold, missed)
    expect (ledger.bruised, ledger.spoiled) == (bruised, spoiled)
    for _ in 0..wanted[hour] {
      if crate.pop_front() is none { missed += 1 } else { sold += 1 }
    }

    for _ in 0..bruises[hour] {
      if crate.pop_front() is not none { bruised += 1 }
    }
  }
}
