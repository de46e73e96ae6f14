// The choices for one section.
import editing { Draft }
import icons { Icon }
import widgets/menus
import widgets/toasts
import ../editor
import ../playback
import ../rules/furniture { Crate, Depth, Width }
import ../rules/produce { Produce }
import ../rules/section { Section }
import ./choices { Choices }
import ./cutaway { Cutaway }
import ./mist_settings { MistSettings }
import ./picture { Picture }

fn save(section: Section) { editor.set(editor.design.with_section(section)) }

pub view CrateSettings(section: Section) {
  live display = editor.plan.display(section.id)

  <div class="crate-heading">
    if @display is some(display) { <span class="code">{display.spot.code()}</span> }
    <ProducePicker chosen={section.produce} on.pick={save(section.with_produce(value))}/>
    <button
      class="ghost icon"
      aria-label="Remove this crate"
      data-tip="Remove this crate"
      on.click={editor.set(editor.design.without([section.id]))}
    >
      <Icon name={icons.trash_2}/>
    </button>
  </div>
  if @display is some(display) {
    <Cutaway display={display} hour={playback.hour}/>
  } else {
    <p class="alert warning">"There's no room for this crate, so it isn't stocked."</p>
  }
  <CrateSize section={section}/>
  <SalesField section={section}/>
  <MistSettings section={section} on.save={save(value)}/>
  <p class="hint">"Press another crate in the picture to change that one."</p>
}

view ProducePicker(chosen: Produce, on.pick: Produce) {
  <menus.Select aria-label="Produce" popup_class="produce-list">
    view label() {
      <Picture produce={chosen} size={32}/> <span>{chosen.label}</span>
    }
    for produce in Produce.all {
      <menus.Option
        aria-label={produce.label}
        selected={produce == chosen}
        on.click={on.pick(produce)}
      >
        <Picture produce={produce} size={26}/>
        {produce.label}
        <small class="muted">{temperament(produce)}</small>
      </menus.Option>
    }
  </menus.Select>
}

fn temperament(produce: Produce) -> Text {
  water = match produce.water {
    :dry => "stays dry"
    :thirsty => "likes mist"
    :either => ""
  }

  gas = if produce.gas == :no_gas { "" } else { "ripens others" }
  aging = if produce.aged_by == :nothing { "" } else { "ages easily" }
  [water, gas, aging].filter(it => not it.is_empty()).join(", ")
}

view CrateSize(section: Section) {
  live crate = section.crate

  fn resize(resized: Crate, slider: editor.Slider? = none) {
    editor.set(editor.design.with_section(Section { ..section, crate: resized }), slider)
  }

  <Choices
    legend="Width"
    items={Width.all}
    chosen={@crate.width}
    on.choose={resize(Crate { ..@crate, width: value })}
  >
    view label(width) { "{width.cm} cm" }
  </Choices>
  <Choices
    legend="Depth"
    items={Depth.all}
    chosen={@crate.depth}
    on.choose={resize(@crate.with_depth(value))}
  >
    view label(depth) { "{depth.cm} cm" }
  </Choices>
  <label class="slider">
    <span>"False bottom" <b>"{@crate.false_bottom_cm} cm"</b></span>
    <input
      type="range"
      aria-label="False bottom"
      min="0"
      max={@crate.depth.highest_false_bottom()}
      value={@crate.false_bottom_cm}
      on.input={resize(@crate.with_false_bottom(value), slider: :false_bottom)}
      on.change={editor.release_slider()}
    />
  </label>
}

// A field that's tied to a number refuses bad text by itself, in words that can't be changed. A
// draft takes any text, and leaves the refusing to this view.
view SalesField(section: Section) {
  var typed = Draft.of(section.daily_sales)

  task follow_design {
    restart on section.daily_sales

    @typed.set(section.daily_sales)
  }

  fn enter() {
    if @typed.value() is some(daily_sales) {
      if editor.set(editor.design.with_section(Section { ..section, daily_sales })) { return }
    } else {
      toasts.show("Enter a whole number from 0 to 5000.", kind: :warning)
    }

    @typed.set(section.daily_sales)
  }

  <label class="beside">
    "Expected sales, in pieces a day"
    <input inputmode="numeric" value={edit @typed} on.change={enter()}/>
  </label>
}
