// Draws a crate, and every piece that's in it.
import ../rules/display { Display }
import ../rules/pile { Pile }
import ./camera { Shelf, crate_length, picture_width }
import ./stacking { slots }

const slat_cm = 7

pub view FilledCrate(display: Display, shelf: Shelf, hour: Size) {
  live left = F64(display.spot.left)
  live right = F64(display.spot.right())
  live crate = display.pile.crate
  live rim = F64(@crate.depth.cm)

  <g class="crate" data-produce={display.produce().name}>
    <polygon class="wood inside" points={shelf.face(@left, @right, crate_length, 0.0, @rim)}/>
    <polygon class="wood side" points={shelf.side(@left, @rim)}/>
    <polygon class="wood side" points={shelf.side(@right, @rim)}/>
    <polygon
      class="bottom"
      class.false-bottom={@crate.false_bottom_cm > 0}
      points={shelf.level(@left, @right, F64(@crate.false_bottom_cm))}
    />
    <Pieces
      pile={display.pile}
      shelf={shelf}
      left={@left}
      count={display.ledgers[hour].remaining}
      tired={display.tired_at(hour)}
    />

    // A side that's seen from outside hides the fruit, so it's painted again.
    if shelf.point(@left, 0.0, 0.0).x > picture_width / 2.0 {
      <polygon class="wood side" points={shelf.side(@left, @rim)}/>
    }
    if shelf.point(@right, 0.0, 0.0).x < picture_width / 2.0 {
      <polygon class="wood side" points={shelf.side(@right, @rim)}/>
    }
    <Front shelf={shelf} left={@left} right={@right} depth_cm={@crate.depth.cm}/>
  </g>
}

view Front(shelf: Shelf, left: F64, right: F64, depth_cm: Int) {
  live rim = F64(depth_cm)
  live slats = depth_cm.ceil_div(slat_cm)

  <polygon class="wood" points={shelf.face(left, right, 0.0, 0.0, @rim)}/>
  for slat in 1..@slats {
    up = @rim * F64(slat) / F64(@slats)
    <polygon class="gap" points={shelf.face(left, right, 0.0, up - 0.3, up + 0.3)}/>
  }
  <polygon class="wood corner" points={shelf.face(left, left + 2.5, 0.0, 0.0, @rim)}/>
  <polygon class="wood corner" points={shelf.face(right - 2.5, right, 0.0, 0.0, @rim)}/>
}

// The oldest pieces are on top, so those are the ones that look tired.
view Pieces(pile: Pile, shelf: Shelf, left: F64, count: Int, tired: Int) {
  live places = slots(pile, shelf, left)

  // A picture has a margin round its fruit, for the shadow.
  live picture_cm = F64(max(pile.produce.piece().width, pile.produce.piece().length)) * 0.125

  for i, slot in @places key i {
    if slot.rank >= count { continue }
    size = @picture_cm * slot.center.scale
    placement = "translate({slot.center.x} {slot.center.y}) rotate({slot.turn}) translate({-size / 2.0} {-size / 2.0})"
    <image
      class="piece"
      href="./produce/{pile.produce.name}.svg"
      width={size}
      height={size}
      transform={placement}
    />
    if slot.rank >= count - tired {
      <image
        class="spots"
        href="./produce/spots.svg"
        width={size}
        height={size}
        transform={placement}
      />
    }
  }
}
