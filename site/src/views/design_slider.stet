import ../editor
import ../rules/design { Design }

// A slider that changes the design as it moves, to what `design_at` gives for its number. A whole
// drag is one step to undo.
pub view DesignSlider(
  slider: editor.Slider,
  label: Str,
  number: Int,
  low: Int,
  high: Int,
  design_at: fn(Int) -> Design,
  children: view(),
  unit: Str = "",
) {
  <label class="slider">
    <span>{label} <b>"{number}{unit}"</b></span>
    <input
      type="range"
      aria-label={label}
      min={low}
      max={high}
      value={number}
      on.input={editor.set(design_at(value), slider)}
      on.change={editor.release_slider()}
    />
    children()
  </label>
}
