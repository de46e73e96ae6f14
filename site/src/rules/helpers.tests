import random
import ./clock { Days, RoundTime, round_times }
import ./design { Design }
import ./display { Display }
import ./furniture { Crate, Depth, Stand, Width }
import ./ripening { Climate }
import ./stocking { Policy }
import ./produce { Produce }
import ./section { PiecesPerTray, Section }
import ./week { Day, Hours, Week, Weekday }

// A section in a shallow crate with no false bottom.
pub fn crate_of(produce: Produce, row: Int = 0, width: Width = :standard) -> Section {
  Section(0, row, produce, Crate { width, depth: :shallow })
}

// A section in the crate that the page adds, which is 20 cm deep with a false bottom of 12.
pub fn usual(produce: Produce, row: Int = 0, width: Width = :standard) -> Section {
  Section(0, row, produce, Crate { width, depth: :medium, false_bottom_cm: 12 })
}

// A stand at 10 degrees in a warm shop, with a usual week from Monday.
pub fn stand_of(
  stand: Stand,
  sections: [Section],
  days: Days = 3,
  rounds: [RoundTime] = [14],
  policy: Policy = :what_sells,
) -> Design {
  Design { stand, tilt: 10, sections: numbered(sections), days, rounds, policy }
}

pub fn misted(section: Section) -> Section { Section { ..section, wants_mist: true } }

pub fn in_trays(section: Section, pieces_per_tray: PiecesPerTray) -> Section {
  Section { ..section, pieces_per_tray }
}

// Gives the sections the ids 1, 2, 3 and so on.
pub fn numbered(sections: [Section]) -> List<Section> {
  List.filled_by(sections.size, i => Section { ..sections[i], id: i + 1 })
}

// Generated values lean to the ends of their ranges, and mark so many crates dry that nozzles
// seldom open. A seed spreads them evenly. About half of the crates are in trays.
pub fn random_design(seed: u32, crate_count: Size) -> Design {
  var dice = random.new(seed)
  var sections = List<Section>()
  for id in 0..crate_count {
    depth = Depth.all[dice.below(3)]
    sections.push(Section {
      id,
      row: dice.below(3),
      produce: Produce.all[dice.below(Produce.all.size)],
      crate: Crate {
        width: Width.all[dice.below(4)],
        depth,
        false_bottom_cm: dice.below(depth.cm - 3),
      },
      daily_sales: dice.below([20, 200, 2000][id % 3]),
      wants_mist: dice.below(4) > 0,
      is_marked_dry: dice.below(8) == 0,
    })
  }

  rounds = random_rounds(edit dice, 4)
  var design = Design {
    stand: Stand.all[dice.below(4)],
    tilt: dice.below(31),
    sections,
    days: dice.below(7) + 1,
    rounds,
    climate: Climate.all[dice.below(3)],
    policy: Policy.all[dice.below(2)],
    week: if dice.below(4) == 0 { Week {} } else { random_week(seed) },
  }

  for edit section in design.sections {
    most = [1, 1, 1, 12, 50, 200][dice.below(6)]
    section.pieces_per_tray = dice.below(most) + 1
  }

  design
}

fn random_rounds(edit dice: random.Rng, one_in: Int) -> List<RoundTime> {
  var rounds = List<RoundTime>()
  for oclock in round_times() {
    if dice.below(one_in) == 0 { rounds.push(oclock) }
  }

  rounds
}

pub fn random_week(seed: u32) -> Week {
  var dice = random.new(seed)
  first = dice.below(7)
  var days = [Day {}; 7]
  for weekday in 0..7 {
    days[weekday] = Day {
      hours: [Hours.all_day, :all_day, :morning, :closed][
        dice.below(if weekday == first { 3 } else { 4 })
      ],
      trade: 10 + dice.below(291),
      rounds: random_rounds(edit dice, 8),
    }
  }

  Week { first: Weekday.all[first], days }
}

// A week of usual days, apart from its Saturday and its Sunday.
pub fn week_from(first: Weekday, saturday: Day = Day {}, sunday: Day = Day {}) -> Week {
  Week { first, days: [Day {}, Day {}, Day {}, Day {}, Day {}, saturday, sunday] }
}

// A 120 cm crate of peaches, from Friday to Monday, with a busy Saturday and a closed Sunday.
pub const long_weekend = Design {
  ..stand_of(:bench, [usual(:peaches, width: :double)], days: 4),
  week: week_from(:friday, saturday: Day { trade: 150 }, sunday: Day { hours: :closed }),
}

pub fn peaches_in_trays(pieces: Int) -> Design {
  stand_of(:bench, [in_trays(usual(:peaches, width: :double), pieces)], days: 2)
}

// A random design with the most crates that a stand can take.
pub fn full_stand(seed: u32) -> Design {
  var design = Design { ..random_design(seed, 24), stand: :tiers }
  for edit section in design.sections {
    section.row = section.id % 3
    section.crate.width = :half
  }

  design
}

// Follows each piece that's put out until it leaves the crate, however long after the plan that is.
pub fn pieces_that_rot(display: Display) -> Int {
  var arrivals = Deque<Int>()
  var hour = 0, rotten = 0
  while hour < display.ledgers.size or arrivals.size > 0 {
    while arrivals.first() is some(arrival) and hour - arrival >= display.terms.life {
      _ = arrivals.pop_front()
      rotten += 1
    }

    if hour < display.ledgers.size {
      for _ in 0..display.brought_at(hour) { arrivals.push_back(hour) }
    }

    demand = display.terms.forecast.during(hour)
    for _ in 0..demand.wanted + demand.bruised { _ = arrivals.pop_front() }
    hour += 1
  }

  rotten
}
