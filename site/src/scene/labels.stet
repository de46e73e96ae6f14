// What lies over the picture: each crate's slate, and the places to press. These stay above
// `hidden`, the height up to which the row in front is in the way.
import ../rules/display { Display }
import ../rules/layout { row_letter }
import ./camera { Shelf, crate_length, outline }

// About how tall a slate is, in the shop's centimeters.
const slate_height = 8.0

pub view CrateButton(
  display: Display,
  shelf: Shelf,
  hidden: F64,
  hour: Size,
  is_chosen: Bool,
  on.press,
) {
  live left = F64(display.spot.left)
  live right = F64(display.spot.right())
  live rim = F64(display.pile.crate.depth.cm)
  live pieces = display.ledgers[hour].remaining
  live front = max(@rim, hidden + slate_height)
  live hook = shelf.point((@left + @right) / 2.0, 0.0, @front)

  <Button
    label="{display.produce().label} in {display.spot.code()}, {@pieces.with_noun("piece", "pieces")}"
    aria-pressed={is_chosen}
    on.press={on.press()}
  >
    <polygon class="edge" points={silhouette(shelf, @left, @right, @front, @rim)}/>
    <g transform="translate({@hook.x} {@hook.y + 2.0})">
      <Slate
        name={display.produce().slate}
        pieces={@pieces}
        room={(@right - @left) * @hook.scale - 6.0}
      />
    </g>
  </Button>
}

fn silhouette(shelf: Shelf, left: F64, right: F64, front: F64, rim: F64) -> Text {
  outline([
    shelf.point(left, 0.0, front - slate_height),
    shelf.point(left, 0.0, front),
    shelf.point(left, crate_length, rim),
    shelf.point(right, crate_length, rim),
    shelf.point(right, 0.0, front),
    shelf.point(right, 0.0, front - slate_height),
  ])
}

// A slate shrinks if its crate is too narrow for it.
view Slate(name: Str, pieces: Int, room: F64) {
  live width = F64(name.char_count()) * 9.0 + 52.0

  <g class="slate" transform="scale({min(1.0, room / @width)})">
    <rect x={-@width / 2.0} width={@width} height="24" rx="3"/>
    <text y="17">"{name} " <tspan>{pieces}</tspan></text>
  </g>
}

// Marks a crate that a check has something to say about.
pub view WarningButton(display: Display, shelf: Shelf, hidden: F64, on.press) {
  live up = max(F64(display.pile.crate.depth.cm), hidden + slate_height)
  live pin = shelf.point(F64(display.spot.right()) - 7.0, 9.0, @up)

  <Button label="See the checks for {display.spot.code()}" on.press={on.press()}>
    <g class="pin" transform="translate({@pin.x} {@pin.y})">
      <circle r="15"/>
      <path d="M0 -7V1M0 7v0.1"/>
    </g>
  </Button>
}

// The bare end of a shelf.
pub view AddButton(shelf: Shelf, hidden: F64, row: Int, left: F64, right: F64, on.press) {
  live middle = shelf.point((left + right) / 2.0, crate_length / 2.0, hidden + 4.0)

  <Button label="Fill the gap in row {row_letter(row)}" on.press={on.press()}>
    <g class="add" transform="translate({@middle.x} {@middle.y})">
      <circle r="21"/>
      <path d="M-9 0H9M0 -9V9"/>
    </g>
  </Button>
}

view Button(label: Str, on.press, children: view(), ...g) {
  <g
    class="target"
    role="button"
    tabindex="0"
    aria-label={label}
    on.click={on.press()}
    on.keydown.enter={on.press()}
    on.keydown.space.prevent={on.press()}
    ...
  >
    children()
  </g>
}
