import json { Json }
import ./furniture { Crate, Row }
import ./produce { Produce }

pub const max_daily_sales = 5000
pub const max_tray = 200

// Loose produce is counted out a piece at a time.
pub const loose = 1

pub type DailySales = Int where 0 <= it <= max_daily_sales
pub type PiecesPerTray = Int where loose <= it <= max_tray

// One crate of one produce, as the manager has asked for it.
pub data Section {
  key id: Int,
  row: Row,
  produce: Produce,
  crate: Crate,
  daily_sales: DailySales,
  wants_mist: Bool = false,
  is_marked_dry: Bool = false,
  pieces_per_tray: PiecesPerTray = loose,
}

Section is Json

pub fn Section.new(id: Int, row: Row, produce: Produce, crate: Crate) -> Section {
  Section { id, row, produce, crate, daily_sales: produce.habits().daily_sales }
}

// The old produce's sales and trays say nothing about a new one's, so those start over.
pub fn Section.with_produce(self, produce: Produce) -> Section {
  claim result == Section {
    ..self,
    produce,
    daily_sales: result.daily_sales,
    pieces_per_tray: if produce == @produce { @pieces_per_tray } else { 1 },
  }

  if produce == @produce { return self }
  Section { ..self, produce, daily_sales: produce.habits().daily_sales, pieces_per_tray: loose }
}

// Produce that rots when it's wet always has the mark, and the manager can give it to any other.
pub fn Section.stays_dry(self) -> Bool { @is_marked_dry or @produce.water == :dry }
