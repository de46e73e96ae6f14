// Draws what has been thrown away so far, as a heap that outgrows its bin.
import random
import ../rules/plan { Plan }
import ../rules/produce { Produce }

const pieces_per_picture = 4

// The pictures in each layer of the heap, from the bottom. Any more aren't drawn.
const layer_sizes = [4, 5, 5, 5, 4, 4, 4, 3, 3, 3, 2, 2, 1]

data Scrap { produce: Produce, x: F64, y: F64 }

// Scraps are listed in the order that they were thrown away, so the heap only grows at its top.
fn thrown_away(plan: Plan, hour: Size) -> List<Produce> {
  var thrown = List<Produce>()
  for past in 1..=hour {
    for display in plan.displays {
      before = display.ledgers[past - 1].waste() / pieces_per_picture
      after = display.ledgers[past].waste() / pieces_per_picture
      for _ in before..after { thrown.push(display.produce()) }
    }
  }

  thrown
}

fn heap(thrown: [Produce]) -> List<Scrap> {
  var dice = random.new(1)
  var scraps = List<Scrap>()
  for layer, size in layer_sizes {
    for place in 0..size {
      produce = thrown.get(scraps.size) else return scraps
      x = (F64(place) - F64(size) / 2.0) * 16.0 - 9.0 + dice.float() * 6.0
      scraps.push(Scrap { produce, x, y: -19.0 - F64(layer) * 11.0 })
    }
  }

  scraps
}

pub view WasteBin(plan: Plan, hour: Size) {
  <g class="bin" transform="translate(944 548)">
    for i, scrap in heap(thrown_away(plan, hour)) key i {
      <image
        class="scrap"
        href="./produce/{scrap.produce.name}.svg"
        x={scrap.x}
        y={scrap.y}
        width="28"
        height="28"
      />
      <image href="./produce/spots.svg" x={scrap.x} y={scrap.y} width="28" height="28"/>
    }
    <path d="M-44 0H44L38 64H-38Z"/>
    <rect x="-48" width="96" height="9" rx="3"/>
    <text y="30">"Casse"</text>
    <text class="tally" y="52">{plan.ledger_at(hour).waste().with_commas()}</text>
  </g>
}
