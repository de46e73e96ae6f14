// The days to plan, and each weekday's hours, trade and extra rounds.
import widgets/toasts
import ../editor
import ../rules/clock { max_days, opens_at, time_text }
import ../rules/design { Design }
import ../rules/week { Day, Hours, Week, Weekday, max_trade, min_trade }
import ./design_slider { DesignSlider }
import ./number_field { NumberField }
import ./round_buttons { RoundButtons }

live current = editor.design

fn save(changed: Week?) {
  if changed is some(week) {
    editor.set(Design { ..@current, week })
  } else {
    toasts.show("The plan must start on a day when the shop opens.", kind: :warning)
  }
}

fn save_day(weekday: Weekday, day: Day) { save(@current.week.with_day(weekday, day)) }

pub view WeekSettings() {
  <label class="beside">
    "First day"
    <select value={@current.week.first} on.change={save(@current.week.starting_on(value))}>
      for weekday in Weekday.all { <option value={weekday.name}>{weekday.label}</option> }
    </select>
  </label>
  <DesignSlider
    slider={:days}
    label="Days to plan"
    number={@current.days}
    low={1}
    high={max_days}
    design_at={days => Design { ..@current, days }}
  />
  <div>
    <div class="line headings" aria-hidden="true">
      <span></span><span>"Hours"</span><span>"Trade"</span>
    </div>
    for weekday in Weekday.all { <DaySettings weekday={weekday}/> }
    <p class="hint">
      "All day is 08:00 to 20:00, and a morning ends at 13:00. Trade is a percentage of a usual day's. "
      "The week repeats, so days after the plan count toward what will sell."
    </p>
  </div>
}

view DaySettings(weekday: Weekday) {
  live day = @current.week.of(weekday)

  <div class="weekday">
    <div class="line">
      <b>{weekday.label}</b>
      <select
        aria-label="Hours on {weekday.label}"
        value={@day.hours}
        on.change={save_day(weekday, Day { ..@day, hours: value })}
      >
        for hours in Hours.all { <option value={hours.name}>{hours.label}</option> }
      </select>
      <label class="input">
        <NumberField
          aria-label="Trade on {weekday.label}"
          number={@day.trade}
          low={min_trade}
          high={max_trade}
          on.enter={save_day(weekday, Day { ..@day, trade: value })}
        />
        <span>"%"</span>
      </label>
    </div>
    <ExtraRounds weekday={weekday} day={@day}/>
  </div>
}

view ExtraRounds(weekday: Weekday, day: Day) {
  <details name="extra-rounds">
    <summary>
      "Extra rounds"
      <span class="sr-only">" on {weekday.label}"</span>
      <span class="times">{day.rounds.map(it => time_text(it)).join(", ")}</span>
    </summary>
    <div class="choices" style.--columns="4">
      <RoundButtons
        rounds={day.rounds}
        weekday={weekday}
        on.choose={save_day(weekday, day.with_round(value.oclock, value.is_made))}
      >
        view note(oclock) {
          if oclock >= opens_at + day.hours.length {
            <small>"shut"</small>
          } else if @current.rounds.has(oclock) {
            <small>"every day"</small>
          }
        }
      </RoundButtons>
    </div>
  </details>
}
