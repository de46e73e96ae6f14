// Where each crate sits on the stand.
import ./furniture { Stand, max_rows }
import ./section { Section }

// A section with a place. `left` is in centimeters from the stand's left end, and `number` counts
// along the row from 1.
pub data Spot { section: Section, left: Size, number: Size }

pub fn Spot.row(self) -> Int { @section.row }
pub fn Spot.right(self) -> Int { @left + @section.crate.width.cm }

pub fn row_letter(row: Int) -> Str { ["A", "B", "C"][row] }

// The name of a place, such as "B2".
pub fn Spot.code(self) -> Text { "{row_letter(@row())}{@number}" }

// The name of a crate in a sentence, such as "peaches (B2)".
pub fn Spot.name(self) -> Text { "{@section.produce.name} ({@code()})" }

// The name of a crate in a table, such as "B2 Peaches".
pub fn Spot.title(self) -> Text { "{@code()} {@section.produce.label}" }

// Crates touch if they share some of an edge. Meeting at a corner isn't enough.
pub fn Spot.touches(self, other: Spot) -> Bool {
  if @row() == other.row() { return @right() == other.left or other.right() == @left }
  (@row() - other.row()).abs() == 1 and @left < other.right() and other.left < @right()
}

pub spec fn cm_taken(spots: [Spot], row: Int) -> Int {
  spots.sum(spot => if spot.section.row == row { Int(spot.section.crate.width.cm) } else { 0 })
}

// Whether this section would fit at the end of its row.
pub spec fn has_room(stand: Stand, spots: [Spot], section: Section) -> Bool {
  section.row < stand.rows
    and cm_taken(spots, section.row) + section.crate.width.cm <= stand.width_cm
}

// A row has no gaps, and its crates are numbered from the left.
spec fn is_packed(spots: [Spot]) -> Bool {
  every at, spot in spots {
    spot.left == cm_taken(spots[..at], spot.section.row)
      and spot.number == spots[..at].count(it => it.section.row == spot.section.row) + 1
  }
}

// Fills each row from the left, in order, and leaves out any crate that has no room.
pub fn lay_out(stand: Stand, sections: [Section]) -> List<Spot> {
  claim every spot in result {
    sections.has(spot.section) and spot.row() < stand.rows and spot.right() <= stand.width_cm
  }

  // No two crates overlap.
  claim every later in 0..result.size {
    every earlier in 0..later {
      result[earlier].row() != result[later].row() or result[earlier].right() <= result[later].left
    }
  }

  // A crate is left out only if it doesn't fit beside the others, and none goes on twice.
  claim every section in sections {
    result.any(spot => spot.section == section) or not has_room(stand, result, section)
  }

  claim every id: Int {
    result.count(spot => spot.section.id == id) <= sections.count(section => section.id == id)
  }

  claim is_packed(result)

  var spots = List<Spot>()
  var used: [Size; max_rows] = [0; max_rows]
  for section in sections {
    invariant every row in 0..max_rows { used[row] == cm_taken(spots, row) }

    left = used[section.row]
    right = left + section.crate.width.cm
    if section.row >= stand.rows or right > stand.width_cm { continue }

    number = spots.count(spot => spot.row() == section.row) + 1
    spots.push(Spot { section, left, number })
    used[section.row] = right
  }

  spots
}
