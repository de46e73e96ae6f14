import ./checks { findings, stops_short }
import ./helpers { random_design }
import ./plan { Plan }

test "a fix adds a round to one weekday just if its crate misses sales on that day alone" (
  seed: u32,
) {
  design = random_design(seed, 10)
  plan = Plan(design)
  for finding in findings(plan) {
    ledgers = finding.display.ledgers
    var short_days = Set<Int>()
    for hour in 1..ledgers.size {
      if ledgers[hour].missed > ledgers[hour - 1].missed {
        _ = short_days.add((Int(design.week.first) + (hour - 1) / 24) % 7)
      }
    }

    is_for_one_day = finding.trouble == :sells_out and short_days.size == 1
    section = finding.display.spot.section
    for change in proposals(finding, design) {
      changed = change.make(section.id, design) else panic("a proposal can't be made")
      is_round = change.label(section).starts_with("Add a round")
      expect (changed.rounds != design.rounds) == (is_round and not is_for_one_day)
      for weekday in 0..7 {
        expect (changed.week.days[weekday] != design.week.days[weekday])
          == (is_round and is_for_one_day and short_days.has(weekday))
      }
    }
  }
}

test "a pile that stops short can always be raised without losing a piece" (
  section: Section,
  tilt: Tilt,
) {
  pile = Pile(section.produce, section.crate, tilt)
  crate = raised_crate(pile) else panic("no crate is proposed")
  design = Design { stand: :tiers, tilt, sections: [section] }
  changed = Change.use_crate(crate).make(section.id, design) else panic("it can't be used")
  raised = Pile(section.produce, changed.sections[0].crate, tilt)
  expect not stops_short(raised) and raised.capacity() == pile.capacity()
}
