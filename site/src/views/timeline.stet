// The controls for time, over a chart of how full the stand looks.
import icons { Icon }
import ../editor
import ../playback
import ../rules/clock { day_of }

pub view Timeline() {
  <div class="timeline">
    <button
      class="play"
      aria-label={if playback.is_playing { "Pause" } else { "Play" }}
      on.click={playback.toggle()}
    >
      <Icon name={if playback.is_playing { icons.pause } else { icons.play }}/>
    </button>
    <p class="now">
      <strong>{playback.hour_text}</strong>
      <span>"Looks {editor.plan.fullness_at(playback.hour)}% full"</span>
    </p>
    <div class="track" style.--days={editor.design.days}>
      <div class="days" aria-hidden="true">
        for day in 0..editor.design.days { <Day day={day}/> }
      </div>
      <input
        type="range"
        aria-label="Hour"
        aria-valuetext={playback.hour_text}
        min="0"
        max={playback.last_step}
        value={playback.step}
        on.input={playback.go_to(value)}
      />
    </div>
    <p class="legend" aria-hidden="true">
      <span>"How full"</span><span class="round">"Refill round"</span>
    </p>
  </div>
}

view Day(day: Size) {
  live name = editor.design.week.weekday(day).label

  <div class="day">
    <div class="bars">
      for hour in playback.hours.filter(it => day_of(it) == day) {
        <div
          class="bar"
          class.round={editor.design.is_round(hour)}
          class.current={hour == playback.hour}
          style.height="{editor.plan.fullness_at(hour)}%"
        ></div>
      }
    </div>
    <small>{@name[..3]}<span class="rest">{@name[3..]}</span></small>
  </div>
}
