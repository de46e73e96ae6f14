// Draws the nozzle over a crate that asks for mist, and the droplets on any crate that gets wet.
import random
import ../rules/display { Display }
import ../rules/furniture { nozzle_cm }
import ./camera { Point, Shelf, crate_length, outline }

pub view Mist(display: Display, shelf: Shelf, has_water: Bool) {
  live left = F64(display.spot.left)
  live right = F64(display.spot.right())
  live rim = F64(display.pile.crate.depth.cm)
  live foot = shelf.point(@right - 5.0, crate_length, @rim)
  live head = Point { ..@foot, x: @foot.x - 20.0, y: @foot.y - F64(nozzle_cm) * @foot.scale }

  if display.is_spraying {
    <polygon
      class="spray"
      points={outline([
        @head,
        shelf.point(@left, crate_length * 0.8, @rim),
        shelf.point(@left, 5.0, @rim),
        shelf.point(@right, 5.0, @rim),
      ])}
    />
  }
  if display.is_wet {
    <g class="droplets">
      for i, drop in droplets(shelf, @left, @right, @rim) key i {
        <circle cx={drop.x} cy={drop.y} r="2"/>
      }
    </g>
  }
  if has_water and display.spot.section.wants_mist {
    <g class="nozzle" class.shut={not display.is_spraying}>
      <path d="M{@foot.x} {@foot.y}V{@head.y}a10 10 0 0 0 -20 0"/>
      <circle cx={@head.x} cy={@head.y} r="6"/>
    </g>
  }
}

fn droplets(shelf: Shelf, left: F64, right: F64, rim: F64) -> List<Point> {
  var dice = random.new(1)
  List.filled_by(((right - left) / 2.0).to_int_clamped(0, 100), _ => {
    shelf.point(left + dice.float() * (right - left), dice.float() * crate_length, rim + 2.0)
  })
}
