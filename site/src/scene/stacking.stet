// Where each piece of a pile is drawn, and the order in which shoppers take them.
import random
import ../rules/pile { Pile }
import ./camera { Point, Shelf, crate_length }

// A place for one piece. It's filled while the crate holds more than `rank` pieces.
pub data Slot { center: Point, turn: F64, exposure: F64, rank: Int = 0 }

// Returns a slot for each piece that the pile can hold, in the order to paint them.
pub fn slots(pile: Pile, shelf: Shelf, left: F64) -> List<Slot> {
  var dice = random.new(u64(Int(pile.produce)))
  var slots = List<Slot>()
  for layer in 0..pile.layers {
    for line in reverse 0..pile.ranks {
      for column in 0..pile.columns {
        across = share(column, pile.columns, layer, dice.float())
        back = share(line, pile.ranks, layer, dice.float())

        // Shoppers reach for the middle of the front, so a hollow opens there and spreads.
        reach = (across - 0.5).hypot(back - 0.35)
        slots.push(Slot {
          center: shelf.point(
            left + across * F64(pile.crate.width.cm),
            back * crate_length,
            height(pile, layer) + dice.float() - reach * 2.0 * F64(min(layer, 1)),
          ),
          turn: (dice.float() - 0.5) * widest_turn(pile),
          exposure: F64(layer) - reach * 1.6 + dice.float() * 0.3,
        })
      }
    }
  }

  by_exposure = List.filled_by(slots.size, i => i).sorted_by(i => slots[i].exposure)
  for rank, position in by_exposure { slots[position].rank = rank }
  slots
}

// How far along a side of the crate a piece lies, from 0 to 1. Every other layer is shifted, so
// that it nests in the one below.
fn share(position: Int, count: Int, layer: Int, chance: F64) -> F64 {
  nesting = if layer % 2 == 0 { -0.14 } else { 0.14 }
  play = if count < 3 { 0.2 } else { 1.0 }
  shift = play * (nesting + (chance - 0.5) * 0.22)
  (F64(position) + 0.6 + shift) / (F64(count) + 0.2)
}

fn height(pile: Pile, layer: Int) -> F64 {
  F64(pile.crate.false_bottom_cm) + (F64(layer) + 0.5) * F64(pile.produce.piece().height) / 10.0
}

// Long pieces lie side by side, while round ones land any way up.
fn widest_turn(pile: Pile) -> F64 {
  piece = pile.produce.piece()
  if piece.width > piece.length * 3 / 2 { 16.0 } else { 90.0 }
}
