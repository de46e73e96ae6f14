// Designs to start from.
import ./design { Design }
import ./furniture { Crate, Depth, Row, Width }
import ./produce { Produce }
import ./section { Section }
import ./week { Day, Week }

pub table Example | label: Str {
  summer          | "Summer wall"
  summer_week     | "Summer wall, a real week"
  greens          | "Misted greens"
  cart            | "Peach cart, the old way"
  empty           | "Empty stand"
}

const real_week = Week {
  days: [
    Day { trade: 80 }, Day { trade: 80 }, Day { trade: 100 }, Day { trade: 90 }, Day { trade: 130 },
    Day { trade: 170 }, Day { hours: :morning, trade: 120 },
  ],
}

pub fn Example.design(self) -> Design {
  match self {
    :summer => summer_wall()
    :summer_week => Design { ..summer_wall(), days: 7, week: real_week }
    :greens => Design { stand: :island, tilt: 24, rounds: [12, 17], sections: greens_sections() }
    :cart => Design {
      stand: :cart,
      tilt: 12,
      rounds: [14],
      policy: :heaped,
      sections: cart_sections(),
    }
    :empty => Design { stand: :island, tilt: 15, rounds: [11, 16] }
  }
}

fn summer_wall() -> Design {
  Design { stand: :tiers, tilt: 18, rounds: [11, 16], sections: summer_sections() }
}

// The figs and the eggplants are badly placed on purpose, so that a first visit has checks to try.
fn summer_sections() -> List<Section> {
  in_rows([
    [medium(:apricots, :standard, 16), medium(:peaches, :double, 14), medium(:figs, :standard, 5)],
    [
      medium(:tomatoes, :standard, 14), medium(:melons, :standard, 5),
      medium(:lemons, :standard, 14), medium(:eggplants, :standard, 12),
    ],
    [
      medium(:apples, :standard, 12), medium(:peppers, :standard, 12),
      medium(:radishes, :standard, 14), misted(medium(:lettuces, :standard, 6)),
    ],
  ])
}

fn greens_sections() -> List<Section> {
  in_rows([
    [
      medium(:radishes, :standard, 14), medium(:carrots, :double, 16),
      medium(:eggplants, :standard, 11),
    ],
    [
      misted(medium(:lettuces, :wide, 5)),
      medium(:peppers, :wide, 11),
      misted(medium(:cucumbers, :standard, 11)),
    ],
  ])
}

// README.md walks through this one, so its fixes have to end well. The bananas ripen the peaches,
// but one swap parts them, which it couldn't if they were in the middle of their row.
fn cart_sections() -> List<Section> {
  slow_peaches = Section { ..deep(:peaches, :double, 0), daily_sales: 60 }
  in_rows([
    [slow_peaches, deep(:lemons, :standard, 0)],
    [deep(:bananas, :standard, 0), deep(:peppers, :standard, 0), deep(:apricots, :standard, 0)],
  ])
}

fn medium(produce: Produce, width: Width, false_bottom_cm: Size) -> Section {
  Section(0, 0, produce, Crate { width, depth: :medium, false_bottom_cm })
}

fn deep(produce: Produce, width: Width, false_bottom_cm: Size) -> Section {
  Section(0, 0, produce, Crate { width, depth: :deep, false_bottom_cm })
}

fn misted(section: Section) -> Section { Section { ..section, wants_mist: true } }

// Gives each section its row and its id.
fn in_rows(rows: [List<Section>]) -> List<Section> {
  var sections = List<Section>()
  for row, members in rows {
    for section in members {
      sections.push(Section { ..section, id: sections.size + 1, row: Row(row) })
    }
  }

  sections
}

expect Example.all.all(example => example.design().left_out().is_empty())
