import ../editor
import ../rules/display { Display }
import ../rules/misting { why_shut }
import ../rules/section { Section }

pub view MistSettings(section: Section, on.save: Section) {
  live is_always_dry = section.produce.water == :dry

  <div>
    <div class="switches">
      <label>
        <input
          type="checkbox"
          role="switch"
          checked={section.wants_mist}
          on.change={on.save(Section { ..section, wants_mist: checked })}
        />
        "Mist"
      </label>
      <label>
        <input
          type="checkbox"
          role="switch"
          checked={section.stays_dry()}
          disabled={@is_always_dry}
          on.change={on.save(Section { ..section, is_marked_dry: checked })}
        />
        if @is_always_dry { "Always kept dry" } else { "Keep dry" }
      </label>
    </div>
    if editor.plan.display(section.id) is some(display) and explain(display) is some(hint) {
      <p class="hint">{hint}</p>
    }
  </div>
}

fn explain(display: Display) -> Str? {
  if display.is_spraying { return "The nozzle is open." }
  if display.spot.section.wants_mist {
    return match why_shut(display.spot.section, editor.design.stand) {
      :no_water => "This stand has no water."
      :kept_dry | :dry_neighbor =>
        "The nozzle stays shut, since it would wet produce that's kept dry."
    }
  }

  if display.is_wet { "Mist reaches this crate from a neighbor's nozzle." } else { none }
}
