// Holds what Checks and the sheet say about random stands against what happens on them, which is
// worked out afresh here.
import ../rules/checks { findings }
import ../rules/helpers { full_stand, random_design }
import ../rules/model
import ../rules/plan { Plan }

const weekdays: List<Text> = [
  "Monday", "Tuesday", "Wednesday", "Thursday", "Friday", "Saturday", "Sunday",
]

fn said_of(display: Display, plan: Plan) -> List<Text> {
  own = findings(plan).filter(it => it.display.id() == display.id())
  own.map(it => describe(it, plan.design))
}

fn clock_and_day(hour: Int, design: Design) -> Text {
  weekday = weekdays[(Int(design.week.first) + hour / 24) % 7]
  "{(hour % 24 + 8).zero_pad(2)}:00 on {weekday}"
}

// Follows a crate piece by piece, and says when its tray left it empty and what sales it missed.
fn shortages(display: Display, design: Design) -> List<Text> {
  (section, life) = (display.spot.section, display.terms.life)
  (name, tray) = (display.spot.name(), section.pieces_per_tray)
  wanted = model.wanted(design.week, section.daily_sales, design.days * 24 + life)
  bruises = model.bruised(wanted, section.produce.habits().bruising)

  var arrivals = Deque<Int>()
  var sentences = List<Text>()
  var first_miss = "", missed = 0, put_out = 0
  for hour in 0..model.last_closing(design.week, design.days) {
    while arrivals.first() is some(arrival) and hour - arrival >= life { _ = arrivals.pop_front() }

    if model.has_round(design.week, design.rounds, hour) {
      fits = display.pile.capacity()
      sells = wanted[hour..hour + life].sum() + bruises[hour..hour + life].sum()
      level = if design.policy == :heaped { fits } else { min(fits, sells) }
      while arrivals.size + tray <= level {
        for _ in 0..tray { arrivals.push_back(hour) }
        put_out += tray
      }

      if arrivals.size == 0 and level > 0 and sentences.is_empty() {
        sentences.push(
          "The {name} come in trays of {tray}, but only {level} can go out at "
            + "{clock_and_day(hour, design)}, so the crate is left empty."
        )
      }
    }

    for _ in 0..wanted[hour] {
      if arrivals.pop_front() is not none { continue }
      missed += 1
      if missed > 1 { continue }
      first_miss = if put_out == 0 {
        "open with none"
      } else {
        "first run out by {clock_and_day(hour + 1, design)}"
      }
    }

    for _ in 0..bruises[hour] { _ = arrivals.pop_front() }
  }

  if missed > 0 {
    sales = if missed == 1 { "1 sale" } else { "{missed.with_commas()} sales" }
    sentences.push("The {name} {first_miss}, and miss {sales} in all.")
  }

  sentences
}

test "what's said about trays and missed sales is what happens to the pieces" (seed: u32) {
  set_time_limit(120s)
  plan = Plan(random_design(seed, 6))
  for display in plan.displays {
    said = said_of(display, plan).filter(it => it.contains("trays") or it.contains("miss"))
    expect said == shortages(display, plan.design)
  }
}

test "just the crates that the plan lacks are said to have no room, each by its width and row" (
  seed: u32,
) {
  design = Design { ..random_design(seed, 12), days: 1 }
  plan = Plan(design)
  unplanned = design.sections.filter(it => plan.display(it.id) is none)
  if unplanned.is_empty() { return }

  expected = unplanned.map(it => {
    "A {it.crate.width.cm} cm crate of {it.produce.name} has no room in row "
      + "{["A", "B", "C"][it.row]}, so it isn't stocked."
  })

  expect describe_left_out(design.left_out()) == expected.join(" ")
}

fn sprays(nozzle: Spot, target: Spot, tilt: Int) -> Bool {
  lowest_row = if tilt >= 20 { 0 } else { nozzle.row() - 1 }
  gap = max(target.left - nozzle.right(), nozzle.left - target.right())
  gap < 15 and lowest_row <= target.row() <= nozzle.row() + 1
}

// The crates that some words name, as the plan has them.
fn named_in(words: Str, plan: Plan) -> List<Display> {
  plan.displays.filter(it => words.contains(it.spot.name()))
}

test "a shut nozzle's crate is said to get mist just if it does, and from just those that wet it" (
  seed: u32,
) {
  set_time_limit(120s)
  design = Design { ..each(random_design(seed, 12), full_stand(seed)), days: 1 }
  plan = Plan(design)
  for finding in findings(plan).filter(it => it.trouble == :blocked_mist) {
    crate = finding.display
    said = describe(finding, design)
    expect said.contains("get no mist") == not crate.is_wet
    expect said.contains("have their nozzle shut") == crate.is_wet and not crate.is_spraying

    (reason, sources) = said.cut_text("They still get mist from")
    expect named_in(sources else "", plan)
      == plan.displays.filter(it => it.is_spraying and sprays(it.spot, crate.spot, design.tilt))

    if reason.cut_text("it would wet").1 is some(spared) {
      expect named_in(spared, plan) == plan.displays.filter(it => {
        it.spot.section.stays_dry() and sprays(crate.spot, it.spot, design.tilt)
      })
    }
  }
}
