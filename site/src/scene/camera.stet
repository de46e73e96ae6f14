// The shopper's point of view. The shop is measured in centimeters, and the picture in its own
// units.
import math { pi }
import ../rules/furniture { Stand, Tilt, crate_length_cm, step_cm }

pub const picture_width = 1000.0
pub const picture_height = 620.0
pub const floor_y = 596.0
pub const crate_length = F64(crate_length_cm)

// The eye is this far above the front edge of the lowest shelf, and this far in front of it.
const eye_height = 200.0
const eye_distance = 380.0

// The size of a centimeter at that edge.
const front_scale = 3.6

// `scale` is the size of a centimeter at that place.
pub data Point { x: F64, y: F64, scale: F64 }

pub type Shelf { stand: Stand, row: Int, sine: F64, cosine: F64 }

pub fn Shelf.new(stand: Stand, tilt: Tilt, row: Int) -> Shelf {
  angle = F64(tilt) * pi / 180.0
  Shelf { stand, row, sine: angle.sin(), cosine: angle.cos() }
}

// Where the front edge of the lowest shelf is in the picture.
pub table front_y(stand: Stand) -> F64 {
  :cart   => 478.0
  :bench  => 420.0
  :island => 478.0
  :tiers  => 544.0
}

// Projects a place that's `across` from the stand's left end, `back` along the slope, and `up` at
// right angles to it.
pub fn Shelf.point(self, across: F64, back: F64, up: F64) -> Point {
  along = F64(@row) * crate_length + back
  height = along * @sine + up * @cosine + F64(@row * step_cm)
  distance = along * @cosine - up * @sine
  scale = front_scale * eye_distance / (eye_distance + distance)
  Point {
    x: picture_width / 2.0 + (across - F64(@stand.width_cm) / 2.0) * scale,
    y: front_y(@stand) - eye_height * front_scale + (eye_height - height) * scale,
    scale,
  }
}

// The next three give the corners of a rectangle, as a polygon's `points`. This one lies along the
// slope.
pub fn Shelf.level(self, left: F64, right: F64, up: F64) -> Text {
  outline([
    @point(left, 0.0, up), @point(right, 0.0, up),
    @point(right, crate_length, up), @point(left, crate_length, up),
  ])
}

// This one faces the shopper.
pub fn Shelf.face(self, left: F64, right: F64, back: F64, low: F64, high: F64) -> Text {
  outline([
    @point(left, back, low), @point(right, back, low),
    @point(right, back, high), @point(left, back, high),
  ])
}

// This one runs from front to back.
pub fn Shelf.side(self, across: F64, high: F64) -> Text {
  outline([
    @point(across, 0.0, 0.0), @point(across, crate_length, 0.0),
    @point(across, crate_length, high), @point(across, 0.0, high),
  ])
}

pub fn outline(corners: [Point]) -> Text {
  corners.map(corner => "{corner.x.to_fixed(1)},{corner.y.to_fixed(1)}").join(" ")
}
