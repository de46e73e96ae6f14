import ./checks { Trouble }
import ./furniture { Crate, Stand, Tilt }
import ./helpers {
  crate_of, full_stand, misted, numbered, pieces_that_rot, random_design, stand_of, usual,
  week_from,
}
import ./model
import ./pile { Pile }
import ./section { Section, max_tray }
import ./stocking { Policy }
import ./week { Day }

fn advice(trouble: Trouble, design: Design) -> Text? {
  found = findings(Plan(design))
  finding = found.first_where(it => it.trouble == trouble) else panic("the trouble wasn't found")
  fix_for(finding, Plan(design))?.label
}

test "a swap puts something between two crates that clash" {
  ripened = [crate_of(:peaches), crate_of(:kiwis), crate_of(:lemons)]
  expect advice(:ripening, stand_of(:bench, ripened, rounds: [])) == "Swap with the lemons (A3)"

  blocked = [crate_of(:onions), misted(crate_of(:radishes)), crate_of(:lemons)]
  expect advice(:blocked_mist, stand_of(:bench, blocked, rounds: [])) == "Swap with the lemons (A3)"
}

test "with nowhere to move, there's no swap" {
  design = stand_of(:bench, [crate_of(:peaches), misted(crate_of(:lettuces))], rounds: [])
  expect advice(:ripening, design) is none
  expect advice(:blocked_mist, design) == "Turn its mist off"
}

test "when the best swap would spoil more, the next best is offered, or else turning the mist off" {
  (radishes, carrots) = (misted(usual(:radishes)), misted(usual(:carrots)))
  ripened = stand_of(:bench, [radishes, usual(:kiwis), carrots, usual(:bananas)])
  expect advice(:ripening, ripened) == "Swap with the radishes (A1)"
  expect advice(:ripening, Design { ..ripened, policy: :heaped }) == "Swap with the kiwis (A2)"

  blocked = stand_of(:bench, [usual(:eggplants), usual(:eggplants), carrots, usual(:figs)])
  expect advice(:blocked_mist, blocked) == "Swap with the eggplants (A1)"
  expect advice(:blocked_mist, Design { ..blocked, policy: :heaped }) == "Turn its mist off"
}

test "a crate isn't narrowed so far that it lets on another which would sell out" {
  tomatoes = Section { ..crate_of(:tomatoes, width: :wide), daily_sales: 12 }
  design = stand_of(:bench, [tomatoes, usual(:peppers, width: :wide)])
  expect advice(:looks_thin, design) == "Use a 30 cm crate with a false bottom of 8 cm"

  left_out = Section { ..usual(:lemons, width: :double), id: 3, daily_sales: 5000 }
  expect advice(:looks_thin, design.with_section(left_out))
    == "Use a 60 cm crate with a false bottom of 8 cm"
}

test "a slow seller gets a narrower crate, and a fast one a wider" {
  var figs = crate_of(:figs)
  figs.crate = figs.crate.with_false_bottom(8)
  expect advice(:looks_thin, stand_of(:bench, [figs], rounds: []))
    == "Use a 30 cm crate with a false bottom of 8 cm"

  peaches = Section { ..crate_of(:peaches), daily_sales: 90 }
  expect advice(:sells_out, stand_of(:bench, [peaches], rounds: []))
    == "Use a 120 cm crate with a false bottom of 8 cm"
}

test "a round is offered for every day if sales are missed on two, even if those aren't in a row" {
  design = Design {
    ..stand_of(:bench, [usual(:peaches), usual(:lemons, width: :double), usual(:onions)]),
    week: week_from(:saturday, saturday: Day { trade: 120 }, sunday: Day { hours: :closed }),
  }

  // 16:00, 17:00 and 18:00 do equally well, and the first is offered.
  expect advice(:sells_out, design) == "Add a round at 16:00 on Saturday"
  var busier = design
  busier.week.days[0].trade = 120
  expect advice(:sells_out, busier) == "Add a round at 18:00"
}

test "every fix changes something, and takes no crate off the stand" (
  stand: Stand,
  tilt: Tilt,
  sections: [Section; 6],
  policy: Policy,
) {
  design = Design { stand, tilt, sections: numbered(sections), days: 2, policy }
  for finding in findings(Plan(design)) {
    fix = fix_for(finding, Plan(design)) else continue
    ids = fix.design.spots().map(spot => spot.section.id)
    expect fix.design != design and design.spots().all(spot => ids.has(spot.section.id))
  }
}

// Counts what rots piece by piece, and takes what's sold from what the manager expects to sell.
fn pieces_lost(design: Design) -> Int {
  Plan(design).displays.sum(it => {
    expected = model.wanted(design.week, it.spot.section.daily_sales, design.days * 24).sum()
    pieces_that_rot(it) + expected - it.closing().sold
  })
}

test "no fix of a random design loses more pieces, and nor does applying them all" (seed: u32) {
  set_time_limit(120s)
  design = random_design(seed, 8)
  before = pieces_lost(design)
  expect Plan(design).losses() == before
  for finding in findings(Plan(design)) {
    fix = fix_for(finding, Plan(design)) else continue
    expect pieces_lost(fix.design) <= before
  }

  expect pieces_lost(with_every_fix(design)) <= before
  expect pieces_lost(design.without(design.left_out().map(it => it.id))) == before
}

// The crates for which the sheet has an opening quantity or a refill.
fn stocked_ids(design: Design) -> List<Int> {
  plan = Plan(design)
  plan.displays
    .filter(it => plan.round_hours().any(hour => it.brought_at(hour) > 0))
    .map(it => it.id())
}

fn emptied(before: Design, after: Design) -> List<Int> {
  still_stocked = stocked_ids(after)
  stocked_ids(before).filter(id => not still_stocked.has(id))
}

// A lower level or a smaller crate is likeliest to leave no room for a tray that nearly fills it.
fn in_large_trays(design: Design) -> Design {
  var changed = copy design
  for edit section in changed.sections {
    fits = Pile(section.produce, section.crate, design.tilt).capacity()
    section.pieces_per_tray = (fits / (section.id % 2 + 1)).clamp(1, max_tray)
  }

  changed
}

test "the best fix is offered that neither empties a crate nor raises the losses" (seed: u32) {
  set_time_limit(120s)
  design = in_large_trays(random_design(seed, 4))
  plan = Plan(design)
  for finding in findings(plan) {
    section = finding.display.spot.section
    allowed = proposals(finding, design).first_where(change => {
      changed = change.make(section.id, design) else panic("a proposal can't be made")
      emptied(design, changed).is_empty() and pieces_lost(changed) <= pieces_lost(design)
    })

    expect fix_for(finding, plan)?.label == allowed.map(it => it.label(section))
  }

  expect emptied(design, with_every_fix(design)) == []
  expect emptied(design, design.without(design.left_out().map(it => it.id))) == []
}

test "applying every fix mends a full stand whose 24 crates need two fixes each" {
  // Each of these is too deep, and can't have the mist that it asks for.
  peaches = misted(Section(0, 0, :peaches, Crate { width: :half, depth: :deep }))
  sections = numbered(List.filled_by(24, i => Section { ..peaches, row: i % 3, daily_sales: 20 }))
  mended = with_every_fix(Design { stand: :tiers, tilt: 10, days: 1, sections })
  expect findings(Plan(mended)).map(it => it.trouble) == []
}

test "no fix is left on offer once every fix has been applied" {
  set_time_limit(120s)
  mended = with_every_fix(full_stand(u32(each(0..12))))
  expect findings(Plan(mended)).filter_map(it => fix_for(it, Plan(mended))?.label) == []
}
