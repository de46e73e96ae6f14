// The choices that apply to the whole stand.
import ../editor
import ../rules/clock { opens_at, round_times, time_text }
import ../rules/design { Design }
import ../rules/furniture { Stand, max_tilt }
import ../rules/misting { runoff_tilt }
import ../rules/ripening { Climate }
import ../rules/stocking { Policy }
import ./choices { Choices }

live current = editor.design

pub view StandSettings() {
  <Choices
    legend="Kind of stand"
    items={Stand.all}
    chosen={@current.stand}
    columns={2}
    on.choose={editor.set(Design { ..@current, stand: value })}
  >
    view label(stand) {
      <Profile stand={stand}/>
      <span>{stand.label}</span>
      <small>
        "{stand.rows} × {stand.width_cm} cm" if not stand.has_water { ", no water" }
      </small>
    }
  </Choices>
  <label class="slider">
    <span>"Tilt" <b>"{@current.tilt}°"</b></span>
    <input
      type="range"
      aria-label="Tilt"
      min="0"
      max={max_tilt}
      value={@current.tilt}
      on.input={editor.set(Design { ..@current, tilt: value }, slider: :tilt)}
      on.change={editor.release_slider()}
    />
    <small>
      "A steeper shelf looks fuller, but leans the fruit on the pieces at its low edge. "
      "From {runoff_tilt}°, mist runs down every row."
    </small>
  </label>
  <Choices
    legend="The shop is"
    items={Climate.all}
    chosen={@current.climate}
    on.choose={editor.set(Design { ..@current, climate: value })}
  >
    view label(climate) { {climate.label} }
  </Choices>
}

// A stand from the side.
view Profile(stand: Stand) {
  <svg class="profile" viewBox="0 0 64 40" aria-hidden="true">
    for row in 0..stand.rows {
      <path d="M{32 - stand.rows * 8 + row * 16} 36v{-9 - row * 9}l16 -5V36Z"/>
    }
    if stand == :cart { <circle cx="32" cy="33" r="6"/> }
  </svg>
}

table explain(policy: Policy) -> Str {
  :what_sells => "Nothing is put out that would spoil first, so a slow seller may look thin."
  :heaped     => "Each round fills every crate as far as its fruit can bear, even if some will spoil."
}

pub view RefillSettings() {
  <div>
    <Choices
      legend="Top up with"
      items={Policy.all}
      chosen={@current.policy}
      on.choose={editor.set(Design { ..@current, policy: value })}
    >
      view label(policy) { {policy.label} }
    </Choices>
    <p class="hint">{explain(@current.policy)}</p>
  </div>
  <div>
    <fieldset class="choices" style.--columns="4">
      <legend>"Refill rounds"</legend>
      <button type="button" aria-pressed="true" disabled>{time_text(opens_at)}</button>
      for oclock in round_times() {
        is_made = @current.rounds.has(oclock)
        <button
          type="button"
          aria-pressed={is_made}
          on.click={editor.set(@current.with_round(oclock, not is_made))}
        >
          {time_text(oclock)}
        </button>
      }
    </fieldset>
    <p class="hint">
      "There's always one at opening. The rushes are at 11:00 and 18:00. "
      "Under Week, a day can have extra rounds of its own."
    </p>
  </div>
}
