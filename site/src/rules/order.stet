// What to order for each day that the shop is open.
import ./clock { day_of }
import ./plan { Plan }
import ./produce { Produce }

const alphabetical = Produce.all.sorted_by(produce => produce.label)

// `daily` has the pieces for each open day, with the opening stock in the first.
pub data Order { produce: Produce, daily: List<Int> }

pub fn Order.pieces(self) -> Int { @daily.sum() }
pub fn Order.grams(self) -> Int { @pieces() * @produce.piece().grams }

// The closing count of all the crates that hold this produce.
spec fn opening_plus_refills(produce: Produce, plan: Plan) -> Int {
  last = plan.design.last_hour()
  crates = plan.displays.filter(it => it.spot.section.produce == produce)
  crates.sum(it => it.ledgers[last].opening + it.ledgers[last].refills)
}

// Each produce on the stand, once, in alphabetical order.
fn stocked(plan: Plan) -> List<Produce> {
  claim every produce: Produce {
    result.count(it => it == produce)
      == if plan.displays.any(it => it.spot.section.produce == produce) { 1 } else { 0 }
  }

  prove every produce: Produce { alphabetical.count(it => it == produce) == 1 }
  alphabetical.filter(produce => plan.displays.any(it => it.produce() == produce))
}

pub fn orders(plan: Plan) -> List<Order> {
  claim result.map(it => it.produce) == stocked(plan)
  claim every order in result {
    order.daily.size == plan.design.open_days().size
      and order.daily.sum() == opening_plus_refills(order.produce, plan)
  }

  stocked(plan).map(produce => order_for(produce, plan))
}

fn order_for(produce: Produce, plan: Plan) -> Order {
  claim result.produce == produce and result.daily.size == plan.design.open_days().size
  claim result.daily.sum() == opening_plus_refills(produce, plan)

  (days, last_hour) = (plan.design.open_days(), plan.design.last_hour())
  prove days.has(day_of(last_hour))
  prove days[days.size - 1] == day_of(last_hour)

  var daily = List<Int>(), ordered = 0
  for at, day in days {
    invariant daily.size == at and daily.sum() == ordered

    received = received_by(min(day * 24 + 23, last_hour), produce, plan)
    daily.push(received - ordered)
    ordered = received
  }

  Order { produce, daily }
}

fn received_by(hour: Size, produce: Produce, plan: Plan) -> Int {
  plan.displays.filter(it => it.produce() == produce).sum(it => it.ledgers[hour].received())
}
