// The count of one crate's pieces since opening. Only this file can change one.
import ./forecast { Demand }

// `missed` counts the sales that were lost to an empty crate, so it isn't stock.
pub type Ledger {
  pub readonly opening: Size,
  pub readonly refills: Size = 0,
  pub readonly sold: Size = 0,
  pub readonly bruised: Size = 0,
  pub readonly spoiled: Size = 0,
  pub readonly remaining: Size,
  pub readonly missed: Size = 0,
}
  claim @opening + @refills == @sold + @bruised + @spoiled + @remaining

pub fn Ledger.new(opening: Size) -> Ledger { Ledger { opening, remaining: opening } }

pub fn Ledger.received(self) -> Int { @opening + @refills }
pub fn Ledger.waste(self) -> Int { @bruised + @spoiled }
pub fn Ledger.gone(self) -> Int { @sold + @waste() }

// The page and the other claims count with those three, so they have to balance too.
pub proof fn Ledger.balances(self) {
  claim @opening + @refills == @sold + @waste() + @remaining
  claim @opening + @refills == @received() == @gone() + @remaining
}

pub fn Ledger.refill(edit self, pieces: Size) {
  @refills += pieces
  @remaining += pieces
}

pub fn Ledger.trade(edit self, demand: Demand) {
  sold = min(demand.wanted, @remaining)
  bruised = min(demand.bruised, @remaining - sold)
  @sold += sold
  @missed += demand.wanted - sold
  @bruised += bruised
  @remaining -= sold + bruised
}

// Throws out whatever is left of the first `count` pieces that were received. Staff put older
// pieces on top, so pieces leave in the order that they came.
pub fn Ledger.spoil_first(edit self, count: Int) {
  require count <= @received()

  spoiled = max(0, count - @gone())
  @spoiled += spoiled
  @remaining -= spoiled
}

pub fn total(ledgers: [Ledger]) -> Ledger {
  claim result.opening == ledgers.sum(it => it.opening)
  claim result.refills == ledgers.sum(it => it.refills)
  claim result.sold == ledgers.sum(it => it.sold)
  claim result.bruised == ledgers.sum(it => it.bruised)
  claim result.spoiled == ledgers.sum(it => it.spoiled)
  claim result.remaining == ledgers.sum(it => it.remaining)
  claim result.missed == ledgers.sum(it => it.missed)

  var sum = Ledger(0)
  for ledger in ledgers {
    sum = Ledger {
      opening: sum.opening + ledger.opening,
      refills: sum.refills + ledger.refills,
      sold: sum.sold + ledger.sold,
      bruised: sum.bruised + ledger.bruised,
      spoiled: sum.spoiled + ledger.spoiled,
      remaining: sum.remaining + ledger.remaining,
      missed: sum.missed + ledger.missed,
    }
  }

  sum
}

test "a crate that runs out sells what it has, and misses the rest" {
  var ledger = Ledger(10)
  ledger.trade(Demand { wanted: 6, bruised: 1 })
  ledger.trade(Demand { wanted: 5, bruised: 1 })
  expect (ledger.sold, ledger.bruised, ledger.missed, ledger.remaining) == (9, 1, 2, 0)
  expect total([ledger, ledger]).missed == 4
}
