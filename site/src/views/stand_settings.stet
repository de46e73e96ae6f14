// The kind of stand, its tilt and the heat of the shop.
import ../editor
import ../rules/design { Design }
import ../rules/furniture { Stand, max_tilt }
import ../rules/misting { runoff_tilt }
import ../rules/ripening { Climate }
import ./choices { Choices }
import ./design_slider { DesignSlider }

live current = editor.design

pub view StandSettings() {
  <Choices
    legend="Kind of stand"
    items={Stand.all}
    chosen={@current.stand}
    columns={2}
    on.choose={editor.set(Design { ..@current, stand: value })}
  >
    view label(stand) {
      <Profile stand={stand}/>
      <span>{stand.label}</span>
      <small>
        "{stand.rows} × {stand.width_cm} cm" if not stand.has_water { ", no water" }
      </small>
    }
  </Choices>
  <DesignSlider
    slider={:tilt}
    label="Tilt"
    number={@current.tilt}
    unit="°"
    low={0}
    high={max_tilt}
    design_at={tilt => Design { ..@current, tilt }}
  >
    <small>
      "A steeper shelf looks fuller, but leans the fruit on the pieces at its low edge. "
      "From {runoff_tilt}°, mist runs down every row."
    </small>
  </DesignSlider>
  <Choices
    legend="The shop is"
    items={Climate.all}
    chosen={@current.climate}
    on.choose={editor.set(Design { ..@current, climate: value })}
  >
    view label(climate) { {climate.label} }
  </Choices>
}

// A stand from the side.
view Profile(stand: Stand) {
  <svg class="profile" viewBox="0 0 64 40" aria-hidden="true">
    for row in 0..stand.rows {
      <path d="M{32 - stand.rows * 8 + row * 16} 36v{-9 - row * 9}l16 -5V36Z"/>
    }
    if stand == :cart { <circle cx="32" cy="33" r="6"/> }
  </svg>
}
