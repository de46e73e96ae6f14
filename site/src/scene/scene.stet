// The shopper's view of a plan at one hour.
import ../rules/clock { oclock_of }
import ../rules/display { Display }
import ../rules/furniture { Row, step_cm }
import ../rules/plan { Plan }
import ./camera { Shelf, picture_height, picture_width }
import ./crates { FilledCrate }
import ./labels { AddButton, CrateButton, WarningButton }
import ./mist { Mist }
import ./shop { Frame, Shop, WallClock }
import ./waste { WasteBin }

pub view Scene(
  plan: Plan,
  hour: Size,
  chosen_id: Int?,
  flagged_ids: [Int],
  on.choose: Int,
  on.add: Row,
  on.check,
) {
  live stand = plan.design.stand
  live shelves = List.filled_by(@stand.rows, row => Shelf(@stand, plan.design.tilt, row))
  live displays = far_to_near(plan)

  <svg
    class="scene"
    viewBox="0 0 {picture_width} {picture_height}"
    role="group"
    aria-label="The shopper's view"
  >
    <g aria-hidden="true">
      <Shop/>
      <WallClock oclock={oclock_of(hour)}/>
      <Frame stand={@stand} tilt={plan.design.tilt}/>
      for display in @displays key display.id() {
        shelf = @shelves[display.spot.row()]
        <FilledCrate display={display} shelf={shelf} hour={hour}/>
        <Mist display={display} shelf={shelf} has_water={@stand.has_water}/>
      }
      <WasteBin plan={plan} hour={hour}/>
    </g>
    for display in plan.in_order() key display.id() {
      hidden = hidden_height(plan, display.spot.row(), display.spot.left, display.spot.right())
      <CrateButton
        display={display}
        shelf={@shelves[display.spot.row()]}
        hidden={hidden}
        hour={hour}
        is_chosen={display.id() == chosen_id}
        on.press={on.choose(display.id())}
      />
      if flagged_ids.has(display.id()) {
        <WarningButton
          display={display}
          shelf={@shelves[display.spot.row()]}
          hidden={hidden}
          on.press={on.check()}
        />
      }
    }
    for row, shelf in @shelves key row {
      free = plan.design.free_cm(Row(row))
      if free == 0 { continue }
      <AddButton
        shelf={shelf}
        hidden={hidden_height(plan, row, @stand.width_cm - free, @stand.width_cm)}
        row={row}
        left={F64(@stand.width_cm - free)}
        right={F64(@stand.width_cm)}
        on.press={on.add(Row(row))}
      />
    }
  </svg>
}

// The back row is painted first, and each row from its ends to its middle.
fn far_to_near(plan: Plan) -> List<Display> {
  middle = plan.design.stand.width_cm / 2
  plan.displays.sorted_by(
    it => (-it.spot.row(), min(middle - it.spot.left, it.spot.right() - middle))
  )
}

// How far the crates in front rise above this stretch of a shelf.
fn hidden_height(plan: Plan, row: Int, left: Int, right: Int) -> F64 {
  var height = 0
  for display in plan.displays {
    spot = display.spot
    if spot.row() == row - 1 and spot.left < right and left < spot.right() {
      height = max(height, spot.section.crate.depth.cm - step_cm)
    }
  }

  F64(height)
}
