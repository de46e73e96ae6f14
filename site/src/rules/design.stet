// Everything that the manager chooses. It's all that is saved, and it may ask for anything, since
// the rules are kept when it's turned into a plan.
import json { Json }
import extra/sortable/moves { Move }
import ./clock { Days, RoundTime, with_time }
import ./furniture { Crate, Row, Stand, Tilt, Width }
import ./layout { Spot, lay_out }
import ./produce { Produce }
import ./ripening { Climate }
import ./section { Section }
import ./stocking { Policy }
import ./week { Week }

pub data Design {
  stand: Stand,
  tilt: Tilt,
  sections: List<Section> = [],
  days: Days = 3,
  rounds: List<RoundTime> = [],
  climate: Climate = :warm,
  policy: Policy = :what_sells,
  week: Week = Week {},
} where has_unique_ids(sections)

Design is Json

fn has_unique_ids(sections: [Section]) -> Bool {
  sections.all(section => sections.count(other => other.id == section.id) == 1)
}

// Every crate is still there, on the stand or not, with the same produce, dry mark and trays.
pub spec fn Design.keeps_marks_and_trays_of(self, before: Design) -> Bool {
  every was in before.sections {
    any now in @sections {
      now.id == was.id
        and now.produce == was.produce
        and now.is_marked_dry == was.is_marked_dry
        and now.pieces_per_tray == was.pieces_per_tray
    }
  }
}

// The same days are planned, and each has the same hours and trade. Only the rounds may differ.
pub spec fn Design.keeps_week_of(self, before: Design) -> Bool {
  @days == before.days and @week.first == before.week.first and every weekday in 0..7 {
    (now, was) = (@week.days[weekday], before.week.days[weekday])
    now.hours == was.hours and now.trade == was.trade
  }
}

// What's saved loses nothing, such as a dry mark.
pub proof fn Design.reads_back(self) { claim json.try_decode<Design>(json.encode(self)) == self }

pub fn Design.last_hour(self) -> Size { @week.last_hour(@days) }
pub fn Design.open_days(self) -> List<Size> { @week.open_days(@days) }
pub fn Design.open_hours(self) -> List<Size> { @week.open_hours(@days) }
pub fn Design.is_round(self, hour: Size) -> Bool { @week.is_round(hour, @rounds) }

pub fn Design.section(self, id: Int) -> read Section? { @sections.first_where(it => it.id == id) }
pub fn Design.spots(self) -> List<Spot> { lay_out(@stand, @sections) }

// The sections that the stand has no room for. They aren't stocked.
pub fn Design.left_out(self) -> List<Section> {
  claim every section in result { @sections.has(section) }
  claim every section in @sections {
    result.has(section) != @spots().any(spot => spot.section == section)
  }

  spots = @spots()
  @sections.filter(section => not spots.any(spot => spot.section.id == section.id))
}

// How many of the crates that were on the stand before have no room now. Even narrowing a crate can
// push one off, by letting on a wide one that had been left out.
pub fn Design.crates_pushed_off(self, before: Design) -> Int {
  claim (result > 0) == any spot in before.spots() {
    any section in @left_out() { section.id == spot.section.id }
  }

  spots = before.spots()
  @left_out().count(section => spots.any(spot => spot.section.id == section.id))
}

pub fn Design.free_cm(self, row: Row) -> Int {
  if row >= @stand.rows { return 0 }
  @stand.width_cm - @spots().filter(spot => spot.row() == row).sum(spot => spot.right() - spot.left)
}

pub fn Design.bare_cm(self) -> Int {
  @stand.rows * @stand.width_cm - @spots().sum(spot => spot.right() - spot.left)
}

// A section to add to this row, with a produce that isn't in the design yet if there is one.
pub fn Design.new_section(self, row: Row) -> Section? {
  // With another section's id, it would replace that one, dry mark and all.
  claim if result is some(added) {
    every section in @sections { section.id != added.id }
  }

  width = try [Width.standard, :half].first_where(it => it.cm <= @free_cm(row))
  unused = Produce.all.first_where(produce => not @sections.any(it => it.produce == produce))
  var id = 1
  while @sections.any(section => section.id == id) { id += 1 }
  Section(id, row, unused else Produce.peaches, Crate {
    width,
    depth: :medium,
    false_bottom_cm: 12,
  })
}

// Replaces the section that has this id, or else adds it at the end of its row.
pub fn Design.with_section(self, section: Section) -> Design {
  claim result.sections.has(section)
  claim every other in @sections { other.id == section.id or result.sections.has(other) }

  var sections = @sections
  if sections.find_where(it => it.id == section.id) is some(at) {
    sections[at] = section
  } else {
    sections.push(section)
  }

  Design { ..self, sections }
}

pub fn Design.without(self, ids: [Int]) -> Design {
  claim every section in @sections { result.sections.has(section) != ids.has(section.id) }

  Design { ..self, sections: @sections.filter(section => not ids.has(section.id)) }
}

// Each of the two takes the other's row, and its turn in that row.
pub fn Design.with_swap(self, first: Section, second: Section) -> Design {
  claim if @sections.has(first) and @sections.has(second) { result.keeps_marks_and_trays_of(self) }

  sections = @sections.map(section => {
    if section.id == first.id { return Section { ..second, row: first.row } }
    if section.id == second.id { return Section { ..first, row: second.row } }
    section
  })

  Design { ..self, sections }
}

// Puts a dragged crate where it was dropped. Each of the move's lists is a row.
pub fn Design.with_move(self, move: Move<Int>) -> Design {
  claim result.keeps_marks_and_trays_of(self)

  var design = copy self
  move.apply(edit design.sections, section => section.id)
  moved = design.sections.first_where(section => section.id == move.id) else return self
  design.with_section(Section { ..moved, row: Row(move.to.list) })
}

pub fn Design.with_round(self, oclock: RoundTime, is_made: Bool) -> Design {
  claim result.sections == @sections

  Design { ..self, rounds: with_time(@rounds, oclock, is_made) }
}
