// A crate cut through from front to back, to show what the shopper can't see.
import math { pi }
import ../rules/display { Display }
import ../rules/furniture { crate_length_cm }
import ../rules/pile { Pile, lean }
import ./units { centimeters }

// The drawing is in millimeters, from the front corner of the crate's floor.
const length = crate_length_cm * 10

// This much is shown above the rim.
const headroom = 120

pub view Cutaway(display: Display, hour: Size) {
  live pile = display.pile

  <div class="cutaway">
    <Drawing pile={@pile} pieces={display.ledgers[hour].remaining}/>
    <dl>
      <dt>"Holds up to"</dt>
      <dd>"{@pile.capacity()}, in {@pile.layers.with_noun("layer", "layers")}"</dd>
      <dt>"Depth, with the tilt"</dt>
      <dd>{centimeters(@pile.depth_of(@pile.capacity()))}</dd>
      <dt>"Can bear"</dt>
      <dd>{centimeters(@pile.produce.piece().bears)}</dd>
      <dt>"Lasts here"</dt>
      <dd>"{display.terms.life} hours"</dd>
    </dl>
  </div>
}

view Drawing(pile: Pile, pieces: Size) {
  live rim = pile.crate.depth.cm * 10
  live bottom = pile.crate.false_bottom_cm * 10
  live crush_line = @bottom + pile.produce.piece().bears - lean(pile.tilt)
  live angle = F64(pile.tilt) * pi / 180.0
  live overhang = F64(@rim + headroom) * @angle.sin() + 20.0
  live height = F64(@rim + headroom) * @angle.cos() + F64(length) * @angle.sin() + 40.0

  <svg
    viewBox="{-@overhang} {-@height} 580 {@height + 20.0}"
    role="img"
    aria-label="The crate from the side"
  >
    <g transform="rotate({-pile.tilt})">
      <rect class="riser" y={-@bottom} width={length} height={@bottom}/>
      if @bottom >= 50 {
        <text class="riser-name" x={length / 2} y={12 - @bottom / 2}>"false bottom"</text>
      }
      <Slice pile={pile} pieces={pieces}/>
      <path class="walls" d="M0 {-@rim}V0H{length}V{-@rim}"/>
      <path class="line full" d="M0 {-pile.full_line()}h{length + 20}"/>
      <text class="full" x={length + 28} y={10 - pile.full_line()}>"full"</text>
      if @crush_line <= @rim + headroom {
        <path class="line crush" d="M0 {-@crush_line}h{length}"/>
        <text class="crush" x="14" y={-12 - @crush_line}>"crushes"</text>
      }
    </g>
  </svg>
}

// One column's share of the pieces.
view Slice(pile: Pile, pieces: Size) {
  live spacing = length / pile.ranks
  live size = @spacing * 6 / 5
  live layer_height = pile.produce.piece().height

  for i in 0..pieces.ceil_div(pile.columns) {
    middle = pile.crate.false_bottom_cm * 10 + i / pile.ranks * @layer_height + @layer_height / 2
    <image
      href="./produce/{pile.produce.name}.svg"
      x={i % pile.ranks * @spacing - @spacing / 10}
      y={-middle - @size / 2}
      width={@size}
      height={@size}
    />
  }
}
