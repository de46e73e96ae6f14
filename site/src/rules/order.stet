// What to order for each day that the shop is open.
import ./display { Display }
import ./plan { Plan }
import ./produce { Produce }

// `daily` has the pieces for each open day, with the opening stock in the first.
pub data Order { produce: Produce, daily: List<Int> }

pub fn Order.pieces(self) -> Int { @daily.sum() }
pub fn Order.grams(self) -> Int { @pieces() * @produce.piece().grams }

// One for each produce on the stand, in alphabetical order.
pub fn orders(plan: Plan) -> List<Order> {
  stocked = Produce.all.filter(produce => plan.displays.any(it => it.produce() == produce))
  stocked.sorted_by(produce => produce.label).map(produce => order_for(produce, plan))
}

fn order_for(produce: Produce, plan: Plan) -> Order {
  crates = plan.displays.filter(it => it.produce() == produce)
  Order {
    produce,
    daily: plan.design.open_days()
      .map(day => received_before(day + 1, crates) - received_before(day, crates)),
  }
}

// The plan may have ended by this day.
fn received_before(day: Size, crates: [Display]) -> Int {
  if day == 0 { return 0 }
  crates.sum(it => it.ledgers[min(day * 24, it.ledgers.size) - 1].received())
}
