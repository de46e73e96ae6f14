// The choices for one section.
import icons { Icon }
import widgets/menus
import ../editor
import ../playback
import ../rules/design { Design }
import ../rules/furniture { Crate, Depth, Width }
import ../rules/produce { Produce }
import ../rules/section { Section, loose, max_daily_sales, max_tray }
import ./choices { Choices }
import ./cutaway { Cutaway }
import ./design_slider { DesignSlider }
import ./mist_settings { MistSettings }
import ./number_field { NumberField }
import ./picture { Picture }

fn save(section: Section) { editor.set(editor.design.with_section(section)) }

pub view CrateSettings(section: Section) {
  live display = editor.plan.display(section.id)

  <div class="crate-heading">
    if @display is some(display) { <span class="code">{display.spot.code()}</span> }
    <ProducePicker chosen={section.produce} on.pick={save(section.with_produce(value))}/>
    <button
      class="ghost icon"
      aria-label="Remove this crate"
      data-tip="Remove this crate"
      on.click={editor.set(editor.design.without([section.id]))}
    >
      <Icon name={icons.trash_2}/>
    </button>
  </div>
  if @display is some(display) {
    <Cutaway display={display} hour={playback.hour}/>
  } else {
    <p class="alert warning">"There's no room for this crate, so it isn't stocked."</p>
  }
  <CrateSize section={section}/>
  <label class="beside">
    "Expected sales, in pieces a day"
    <NumberField
      number={section.daily_sales}
      low={0}
      high={max_daily_sales}
      on.enter={save(Section { ..section, daily_sales: value })}
    />
  </label>
  <div>
    <label class="beside">
      "Pieces per tray"
      <NumberField
        number={section.pieces_per_tray}
        low={loose}
        high={max_tray}
        on.enter={save(Section { ..section, pieces_per_tray: value })}
      />
    </label>
    <p class="hint">"{loose} is loose. A round brings only whole trays, and never overfills."</p>
  </div>
  <MistSettings section={section} on.save={save(value)}/>
  <p class="hint">"Press another crate in the picture to change that one."</p>
}

view ProducePicker(chosen: Produce, on.pick: Produce) {
  <menus.Select aria-label="Produce" popup_class="produce-list">
    view label() {
      <Picture produce={chosen} size={32}/> <span>{chosen.label}</span>
    }
    for produce in Produce.all {
      <menus.Option
        aria-label={produce.label}
        selected={produce == chosen}
        on.click={on.pick(produce)}
      >
        <Picture produce={produce} size={26}/>
        {produce.label}
        <small class="muted">{temperament(produce)}</small>
      </menus.Option>
    }
  </menus.Select>
}

fn temperament(produce: Produce) -> Text {
  water = match produce.water {
    :dry => "stays dry"
    :thirsty => "likes mist"
    :either => ""
  }

  gas = if produce.gas == :no_gas { "" } else { "ripens others" }
  aging = if produce.aged_by == :nothing { "" } else { "ages easily" }
  [water, gas, aging].filter(it => not it.is_empty()).join(", ")
}

view CrateSize(section: Section) {
  live crate = section.crate

  fn design_with(resized: Crate) -> Design {
    editor.design.with_section(Section { ..section, crate: resized })
  }

  <Choices
    legend="Width"
    items={Width.all}
    chosen={@crate.width}
    on.choose={editor.set(design_with(Crate { ..@crate, width: value }))}
  >
    view label(width) { "{width.cm} cm" }
  </Choices>
  <Choices
    legend="Depth"
    items={Depth.all}
    chosen={@crate.depth}
    on.choose={editor.set(design_with(@crate.with_depth(value)))}
  >
    view label(depth) { "{depth.cm} cm" }
  </Choices>
  <DesignSlider
    slider={:false_bottom}
    label="False bottom"
    number={@crate.false_bottom_cm}
    unit=" cm"
    low={0}
    high={@crate.depth.highest_false_bottom()}
    design_at={cm => design_with(@crate.with_false_bottom(cm))}
  />
}
