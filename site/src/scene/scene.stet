// The shopper's view of a plan at one hour.
import ../rules/clock { oclock_of }
import ../rules/display { Display }
import ../rules/plan { Plan }
import ./camera { Shelf, picture_height, picture_width }
import ./crates { FilledCrate }
import ./shop { Frame, Shop, WallClock }

pub view Scene(plan: Plan, hour: Size) {
  live design = plan.design
  live displays = far_to_near(plan)

  <svg
    class="scene"
    viewBox="0 0 {picture_width} {picture_height}"
    role="group"
    aria-label="The shopper's view"
  >
    <g aria-hidden="true">
      <Shop/>
      <WallClock oclock={oclock_of(hour)}/>
      <Frame stand={@design.stand} tilt={@design.tilt}/>
      for display in @displays key display.id() {
        <FilledCrate
          display={display}
          shelf={Shelf(@design.stand, @design.tilt, display.spot.row())}
          hour={hour}
        />
      }
    </g>
  </svg>
}

// The back row is painted first, and each row from its ends to its middle.
fn far_to_near(plan: Plan) -> List<Display> {
  middle = plan.design.stand.width_cm / 2
  plan.displays.sorted_by(
    it => (-it.spot.row(), min(middle - it.spot.left, it.spot.right() - middle))
  )
}
