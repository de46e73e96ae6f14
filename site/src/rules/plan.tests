import ./clock { Days, RoundTime }
import ./furniture { Stand, Tilt }
import ./helpers { crate_of, misted, numbered, random_design, random_week, stand_of, usual }
import ./model
import ./section { Section }
import ./stocking { Policy }
import ./week { Week }

test "a crate's life comes from its own mist and its own neighbors" {
  others = [crate_of(:lettuces), crate_of(:melons), crate_of(:carrots)]
  plan = Plan(stand_of(:bench, [misted(crate_of(:radishes))] + others, rounds: []))
  expect plan.displays.map(it => it.is_spraying) == [true, false, false, false]
  expect plan.displays.map(it => it.terms.life) == [30, 20, 72, 48]
}

fn lives(design: Design) -> List<Int> { Plan(design).displays.map(it => Int(it.terms.life)) }

test "bananas ripen the peaches that touch them, but not those at a corner or further off" {
  expect lives(stand_of(:bench, [usual(:bananas), usual(:peaches), usual(:apricots)]))
    == [40, 24, 36]
  behind = [usual(:peaches, row: 1), usual(:peaches, row: 1)]
  expect lives(stand_of(:island, [usual(:bananas)] + behind)) == [40, 24, 36]
}

test "the stand's fullness goes by width, and counts bare shelf" {
  sections = [crate_of(:onions, width: :double), crate_of(:lemons)]
  expect Plan(stand_of(:bench, sections, rounds: [])).fullness_at(0) == 75
  expect Plan(stand_of(:bench, [], rounds: [])).average_fullness() == 0
}

test "slow peaches tire after 27 hours, and a solid heap of them is mostly wasted" {
  plan = Plan(stand_of(:bench, [Section { ..crate_of(:peaches), daily_sales: 10 }], rounds: []))
  peaches = plan.displays[0]

  // It opens with 20, and 12 have sold by 11:00 on the second day.
  expect (peaches.brought_at(0), peaches.tired_at(26), peaches.tired_at(27)) == (20, 0, 8)

  // A heap of 80 sells 20 before it spoils. Either way, one is bruised on the third day.
  expect (peaches.closing().waste(), peaches.solid_heap_waste(plan.design)) == (1, 61)
}

test "the rounds bring every piece that's sold, wasted or left" (
  stand: Stand,
  tilt: Tilt,
  sections: List<Section>,
  days: Days,
  rounds: List<RoundTime>,
  policy: Policy,
  seed: u32?,
) {
  week = if seed is some(number) { random_week(number) } else { Week {} }
  plan = Plan(Design { stand, tilt, sections: numbered(sections), days, rounds, policy, week })
  for display in plan.displays {
    closing = display.ledgers[model.last_closing(week, days)]
    brought = plan.round_hours().sum(hour => display.brought_at(hour))
    expect brought == closing.sold + closing.bruised + closing.spoiled + closing.remaining
    expect closing.sold + closing.missed
      == model.wanted(week, display.spot.section.daily_sales, days * 24).sum()
  }
}

test "fullness is averaged from each opening to its closing, both included" (seed: u32) {
  plan = Plan(random_design(seed, 6))
  week = plan.design.week
  hours = List
    .filled_by(plan.design.days * 24, hour => Size(hour))
    .filter(hour => model.is_trading(week, hour) or (hour > 0 and model.is_trading(week, hour - 1)))

  expect plan.average_fullness() == hours.sum(hour => plan.fullness_at(hour)) / hours.size
  for display in plan.displays {
    expect display.average_fullness(plan.design)
      == hours.sum(hour => Int(display.fullness_at(hour))) / hours.size
  }
}
