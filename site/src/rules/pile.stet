// How deep a crate may be piled, and how full it then looks. Lengths are in millimeters.
import ./furniture { Crate, Tilt, crate_length_cm }
import ./produce { Percent, Produce }

// The largest pile that's allowed in one crate. A layer is `columns` across and `ranks` from front
// to back.
pub type Pile {
  pub readonly produce: Produce,
  pub readonly crate: Crate,
  pub readonly tilt: Tilt,
  pub readonly columns: Int,
  pub readonly ranks: Int,
  pub readonly layers: Int,
}
  claim 1 <= @columns <= 100 and 1 <= @ranks <= 100 and 1 <= @layers <= 100
  claim @columns * @produce.piece().width <= @crate.width.cm * 10
  claim @ranks * @produce.piece().length <= crate_length_cm * 10
  claim @layers * @produce.piece().height + lean(@tilt) <= @produce.piece().bears

// On a slope the fruit leans on the pieces at the low edge, which counts as this much more depth.
pub fn lean(tilt: Tilt) -> Int {
  claim 3 * tilt <= 2 * result <= 3 * tilt + 1

  (tilt * 3 + 1) / 2
}

// Fruit can be heaped above the rim, though less on a slope, where it would roll off.
fn layers_that_fit(produce: Produce, crate: Crate, tilt: Tilt) -> Int {
  heap = 100 - 2 * tilt
  room = (crate.depth.cm - crate.false_bottom_cm) * 10 + heap
  max(1, room / produce.piece().height)
}

pub fn Pile.new(produce: Produce, crate: Crate, tilt: Tilt) -> Pile {
  claim result.produce == produce and result.crate == crate and result.tilt == tilt

  // A pile only stops short of filling its crate if one more layer would crush it.
  claim result.layers == layers_that_fit(produce, crate, tilt)
    or (result.layers + 1) * produce.piece().height + lean(tilt) > produce.piece().bears

  piece = produce.piece()
  bearable_layers = (piece.bears - lean(tilt)) / piece.height
  Pile {
    produce,
    crate,
    tilt,
    columns: crate.width.cm * 10 / piece.width,
    ranks: crate_length_cm * 10 / piece.length,
    layers: min(bearable_layers, layers_that_fit(produce, crate, tilt)),
  }
}

pub fn Pile.per_layer(self) -> Size { @columns * @ranks }
pub fn Pile.capacity(self) -> Size { @per_layer() * @layers }

pub fn Pile.is_limited_by_crushing(self) -> Bool {
  @layers < layers_that_fit(@produce, @crate, @tilt)
}

// A layer counts as soon as it has one piece.
pub fn Pile.layers_of(self, pieces: Size) -> Int {
  claim (result - 1) * (@columns * @ranks) < pieces <= result * (@columns * @ranks)

  pieces.ceil_div(@per_layer())
}

// The depth that the worst placed piece feels, when the crate holds this many.
pub fn Pile.depth_of(self, pieces: Size) -> Int {
  claim result == @layers_of(pieces) * @produce.piece().height + lean(@tilt)
  claim if pieces <= @capacity() { result <= @produce.piece().bears }

  @layers_of(pieces) * @produce.piece().height + lean(@tilt)
}

// The height above the crate's floor at which a pile looks full. A tilt lets the shopper see
// further in, so a lower pile will do.
pub fn Pile.full_line(self) -> Int { @crate.depth.cm * 10 + 20 - 2 * @tilt }

// The share of the bottom that's covered, times how near the top of the pile is to the full line.
pub fn Pile.fullness(self, pieces: Size) -> Percent {
  per_layer = @per_layer()
  top = @crate.false_bottom_cm * 10 + max(pieces, per_layer) * @produce.piece().height / per_layer
  100 * min(top, @full_line()) * min(pieces, per_layer) / (@full_line() * per_layer)
}

// What it would take to reach the full line with no false bottom and no care for crushing. Plans
// are compared with this, and never use it.
pub fn Pile.solid_heap(self) -> Size {
  @per_layer() * @full_line().ceil_div(@produce.piece().height)
}
