// Which hour the page is showing.
import ./editor

const time_per_hour = 450ms

var wanted_step = 0
pub var is_playing = false

pub live hours = editor.design.open_hours()
pub live last_step = @hours.size - 1

// The plan may have been shortened since a step was chosen.
pub live step = min(@wanted_step, @last_step)
pub live hour = @hours[@step]
pub live hour_text = editor.design.week.hour_text(@hour)

pub fn pause() { @is_playing = false }

pub fn go_to(chosen: Int) {
  pause()
  @wanted_step = chosen.clamp(0, @last_step)
}

// If the shop is shut then, this goes to the closing before.
pub fn go_to_hour(chosen: Int) { go_to(@hours.count(it => it <= chosen) - 1) }

pub fn toggle() {
  if not @is_playing and @step == @last_step { @wanted_step = 0 }
  @is_playing = not @is_playing
}

task advance {
  run while @is_playing

  while @step < @last_step {
    await sleep(time_per_hour)
    @wanted_step = min(@step + 1, @last_step)
  }

  @is_playing = false
}
