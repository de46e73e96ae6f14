// Draws the shop, and the stand without its crates.
import ../rules/furniture { Stand, Tilt }
import ./camera { Shelf, crate_length, floor_y, front_y, picture_height, picture_width }

// The shop runs on past both sides of the picture, in case its frame is wider.
const shop_left = -picture_width
const shop_width = picture_width * 3.0

pub view Shop() {
  <defs>
    <pattern id="tiles" width="64" height="56" patternUnits="userSpaceOnUse">
      <path class="grout" d="M0 0H64M0 28H64M16 0V28M48 28V56"/>
    </pattern>
    <radialGradient id="lamplight" gradientUnits="userSpaceOnUse" cx="500" cy="250" r="700">
      <stop offset="0.3" stop-color="#fffaf0"/>
      <stop offset="1" stop-color="#e6d8bd"/>
    </radialGradient>
  </defs>
  <rect fill="url(#lamplight)" x={shop_left} width={shop_width} height={picture_height}/>
  <rect fill="url(#tiles)" x={shop_left} width={shop_width} height="500"/>
  <rect class="floor" y="500" x={shop_left} width={shop_width} height={picture_height - 500.0}/>
  <rect class="skirting" y="490" x={shop_left} width={shop_width} height="12"/>
  for stripe in -20..40 {
    <path class="awning-shadow" d="M{stripe * 50} 0v30a25 16 0 0 0 50 0V0Z"/>
    <path class="awning" class.pale={stripe % 2 != 0} d="M{stripe * 50} 0v22a25 16 0 0 0 50 0V0Z"/>
  }
}

pub view Frame(stand: Stand, tilt: Tilt) {
  live width = F64(stand.width_cm)
  live left = Shelf(stand, tilt, 0).point(-3.0, 0.0, 0.0).x

  <ellipse class="ground-shadow" cx="500" cy={floor_y - 4.0} rx={530.0 - @left} ry="18"/>
  for row in reverse 0..stand.rows {
    shelf = Shelf(stand, tilt, row)
    for back in [crate_length, 0.0] key back.to_fixed(0) {
      corner = shelf.point(-3.0, back, 0.0)
      <rect
        class="paint dark-paint"
        x={corner.x}
        y={corner.y}
        width={picture_width - 2.0 * corner.x}
        height={front_y(stand) - corner.y}
      />
    }
    <polygon class="paint" points={shelf.level(-3.0, @width + 3.0, 0.0)}/>
  }
  <Base stand={stand} left={@left} right={picture_width - @left} top={front_y(stand)}/>
}

view Base(stand: Stand, left: F64, right: F64, top: F64) {
  match stand {
    :tiers | :island => <rect
      class="paint"
      x={left + 6.0}
      y={top}
      width={right - left - 12.0}
      height={floor_y - top}
    />
    :bench | :cart => {
      <path class="legs" d="M{left + 40.0} {top}V{floor_y}M{right - 40.0} {top}V{floor_y}"/>
      <rect class="paint" x={left + 6.0} y={top} width={right - left - 12.0} height="52"/>
    }
  }
  <rect class="paint dark-paint" x={left} y={top} width={right - left} height="9" rx="2"/>
  <text class="sign" x="500" y={top + 38.0}>"Fruits & Légumes"</text>
  if stand == :cart {
    <path class="handle" d="M{right} {top + 20.0}l80 -26"/>
    <Wheel x={left + 110.0} y={floor_y - 50.0}/>
  }
}

view Wheel(x: F64, y: F64) {
  <g class="wheel" transform="translate({x} {y})">
    for spoke in 0..6 { <path d="M-50 0H50" transform="rotate({spoke * 30})"/> }
    <circle r="50"/>
    <circle r="5"/>
  </g>
}

pub view WallClock(oclock: Int) {
  <g class="clock" transform="translate(62 104)">
    <circle r="36"/>
    for mark in 0..12 {
      <path class="mark" d="M0 -30v4" transform="rotate({mark * 30})"/>
    }
    <path d="M0 0V-25"/>
    <path class="hour-hand" d="M0 0V-17" transform="rotate({oclock * 30})"/>
  </g>
}
