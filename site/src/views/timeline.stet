// The controls for time, over a chart of how full the stand looks.
import icons { Icon }
import ../editor
import ../playback
import ../rules/clock { day_of, hours_open }

// Every day is as wide as this many bars, so a morning or a closed day leaves a gap.
const bars_per_day = hours_open + 1

// The slider's steps leave out those gaps, so it can't tell which bar is under the pointer.
fn point_at(event: PointerEvent) {
  bars = editor.design.days * bars_per_day
  bar = (event.x / event.width * F64(bars)).floor().to_int_clamped(0, bars - 1)
  playback.go_to_hour(bar / bars_per_day * 24 + bar % bars_per_day)
}

pub view Timeline() {
  var is_dragging = false

  fn start_dragging(event: PointerEvent) {
    if event.button != 0 { return }
    @is_dragging = true
    point_at(event)
    Window.focus("hour")
  }

  <div class="timeline">
    <button
      class="play"
      aria-label={if playback.is_playing { "Pause" } else { "Play" }}
      on.click={playback.toggle()}
    >
      <Icon name={if playback.is_playing { icons.pause } else { icons.play }}/>
    </button>
    <p class="now">
      <strong>{playback.hour_text}</strong>
      <span>"Looks {editor.plan.fullness_at(playback.hour)}% full"</span>
    </p>
    <div class="track" style.--days={editor.design.days}>
      <div
        class="days"
        aria-hidden="true"
        style.--bars={bars_per_day}
        on.pointerdown={start_dragging(event)}
        on.pointermove={if @is_dragging { point_at(event) }}
        on.pointerup={@is_dragging = false}
        on.pointercancel={@is_dragging = false}
        // This leaves the focus on the slider.
        on.mousedown={event.prevent_default()}
      >
        for day in 0..editor.design.days { <Day day={day}/> }
      </div>
      <input
        id="hour"
        type="range"
        aria-label="Hour"
        aria-valuetext={playback.hour_text}
        min="0"
        max={playback.last_step}
        value={playback.step}
        on.input={playback.go_to(value)}
      />
    </div>
    <p class="legend" aria-hidden="true">
      <span>"How full"</span><span class="round">"Refill round"</span>
    </p>
  </div>
}

view Day(day: Size) {
  live name = editor.design.week.weekday(day).label

  <div class="day">
    <div class="bars">
      if editor.design.week.on(day).hours == :closed { <span class="closed">"Closed"</span> }
      for hour in playback.hours.filter(it => day_of(it) == day) {
        <div
          class="bar"
          class.round={editor.design.is_round(hour)}
          class.current={hour == playback.hour}
          style.height="{editor.plan.fullness_at(hour)}%"
        ></div>
      }
    </div>
    <small>{@name[..3]}<span class="rest">{@name[3..]}</span></small>
  </div>
}
