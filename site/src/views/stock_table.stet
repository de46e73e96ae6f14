// Each crate's ledger at one hour.
import fields { Fields }
import extra/data_table { column }
import ../rules/display { Display }
import ../rules/plan { Plan }

data Line is Fields {
  crate: Text,
  opening: Int,
  refilled: Int,
  sold: Int,
  bruised: Int,
  spoiled: Int,
  remaining: Int,
  fullness: Int,
}

fn line_for(display: Display, hour: Size) -> Line {
  claim result.opening + result.refilled
    == result.sold + result.bruised + result.spoiled + result.remaining

  ledger = display.ledgers[hour]
  Line {
    crate: display.spot.title(),
    opening: ledger.opening,
    refilled: ledger.refills,
    sold: ledger.sold,
    bruised: ledger.bruised,
    spoiled: ledger.spoiled,
    remaining: ledger.remaining,
    fullness: display.fullness_at(hour),
  }
}

pub view StockTable(plan: Plan, hour: Size, sortable: Bool = true) {
  live columns = [
    column("crate", "Crate"),
    column("opening", "Opening"),
    column("refilled", "+ Refilled"),
    column("sold", "= Sold"),
    column("bruised", "+ Bruised"),
    column("spoiled", "+ Spoiled"),
    column("remaining", "+ Remaining"),
    column("fullness", "% full"),
  ].map(it => data_table.Column { ..it, sortable })
  live lines = plan.in_order().map(display => line_for(display, hour))
  live table = data_table.table(@lines, line => line.crate, @columns)

  <data_table.Table
    table={@table}
    label="Stock"
    class="stock pin-first"
    cards={false}
    empty="There are no crates yet."
  />
}
