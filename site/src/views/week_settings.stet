// The days to plan.
import ../editor
import ../rules/clock { max_days }
import ../rules/design { Design }
import ../rules/week { Week, Weekday }

live current = editor.design

pub view WeekSettings() {
  <label class="beside">
    "First day"
    <select
      value={@current.week.first}
      on.change={editor.set(Design { ..@current, week: Week { ..@current.week, first: value } })}
    >
      for weekday in Weekday.all { <option value={weekday.name}>{weekday.label}</option> }
    </select>
  </label>
  <label class="slider">
    <span>"Days to plan" <b>{@current.days}</b></span>
    <input
      type="range"
      aria-label="Days to plan"
      min="1"
      max={max_days}
      value={@current.days}
      on.input={editor.set(Design { ..@current, days: value }, slider: :days)}
      on.change={editor.release_slider()}
    />
  </label>
}
