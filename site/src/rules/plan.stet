// A design with the rules applied. The picture, the figures and the setup sheet all read a Plan.
import ./design { Design }
import ./display { Display }
import ./layout { has_room }
import ./ledger { Ledger, total }
import ./misting { reaches }

pub type Plan { pub readonly design: Design, pub readonly displays: List<Display> }
  claim @displays.map(it => it.spot) == @design.spots()
  claim every display in @displays { display.follows(@design, @design.spots()) }

  // Each crate is one that the manager asked for, and each that there's room for is planned.
  claim every display in @displays { @design.sections.has(display.spot.section) }
  claim every section in @design.sections {
    @displays.any(it => it.spot.section == section)
      or not has_room(@design.stand, @displays.map(it => it.spot), section)
  }

  claim every display in @displays { not (display.is_wet and display.spot.section.stays_dry()) }
  claim every nozzle in @displays {
    every target in @displays {
      if nozzle.is_spraying and reaches(nozzle.spot, target.spot, @design.tilt) {
        not target.spot.section.is_marked_dry and target.spot.section.produce.water != :dry
      }
    }
  }

pub fn Plan.new(design: Design) -> Plan {
  claim result.design == design

  spots = design.spots()
  var displays = List<Display>()
  for at, spot in spots {
    invariant displays.map(it => it.spot) == spots[..at]

    displays.push(Display(spot, spots, design))
  }

  Plan { design, displays }
}

pub fn Plan.display(self, id: Int) -> read Display? { @displays.first_where(it => it.id() == id) }

// The displays in the order of their codes.
pub fn Plan.in_order(self) -> List<Display> {
  claim is_permutation(result, @displays)

  @displays.sorted_by(it => it.spot.row())
}

pub fn Plan.ledger_at(self, hour: Size) -> Ledger {
  claim result.opening == @displays.sum(it => it.ledgers[hour].opening)
  claim result.refills == @displays.sum(it => it.ledgers[hour].refills)
  claim result.sold == @displays.sum(it => it.ledgers[hour].sold)
  claim result.bruised == @displays.sum(it => it.ledgers[hour].bruised)
  claim result.spoiled == @displays.sum(it => it.ledgers[hour].spoiled)
  claim result.remaining == @displays.sum(it => it.ledgers[hour].remaining)
  claim result.missed == @displays.sum(it => it.ledgers[hour].missed)

  total(@displays.map(it => it.ledgers[hour]))
}

// The pieces that spoil, even after the last closing, and the sales that are missed.
pub fn Plan.losses(self) -> Int { @displays.sum(it => it.overstock() + it.closing().missed) }

// Each crate in which a piece was put out before is still on the stand, and still gets one.
pub spec fn Plan.keeps_crates_stocked(self, before: Plan) -> Bool {
  every was in before.displays {
    if gets_a_piece(was) {
      any now in @displays {
        now.spot.section.id == was.spot.section.id and gets_a_piece(now)
      }
    }
  }
}

spec fn gets_a_piece(display: Display) -> Bool {
  any ledger in display.ledgers { ledger.opening > 0 or ledger.refills > 0 }
}

// A wide crate counts for more than a narrow one, and a bare shelf counts as empty.
pub fn Plan.fullness_at(self, hour: Size) -> Int {
  covered = @displays.sum(it => it.fullness_at(hour) * it.pile.crate.width.cm)
  covered / (@design.stand.rows * @design.stand.width_cm)
}

pub fn Plan.average_fullness(self) -> Int {
  hours = @design.open_hours()
  hours.sum(hour => @fullness_at(hour)) / hours.size
}

// The first of these is hour 0, when the opening stock is put out.
pub fn Plan.round_hours(self) -> List<Size> {
  claim every hour: Size {
    result.has(hour) == (hour <= @design.last_hour() and @design.is_round(hour))
  }

  claim every later in 0..result.size {
    every earlier in 0..later { result[earlier] < result[later] }
  }

  @design.open_hours().filter(hour => @design.is_round(hour))
}

// The weight of some pieces from each display.
pub fn Plan.grams(self, pieces: fn(Display) -> Int) -> Int {
  @displays.sum(display => pieces(display) * display.produce().piece().grams)
}
