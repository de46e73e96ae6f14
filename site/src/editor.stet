// The design that's being edited, which is saved in the browser, and the plan that follows from it.
import storage
import extra/undo { History }
import widgets/toasts
import ./rules/checks
import ./rules/design { Design }
import ./rules/examples { Example }
import ./rules/plan { Plan }

pub type Slider = tilt | days | false_bottom

var history = History<Design>.new()

// The slider that's being dragged. Its moves are undone as one step.
var sliding: Slider? = none

// Earlier releases saved the design here. It stands in until the first edit.
live earlier = storage.slot("design", Example.summer.design())

// This is the only area whose latest saves outlast a crash.
live saved =
  storage.slot("design", @earlier.value, area: :unsent, on.outside_change: forget_history())

pub live design = @saved.value
pub live is_unreadable = @saved.is_unreadable or (@saved.found is none and @earlier.is_unreadable)
pub live plan = Plan(@design)
pub live findings = checks.findings(@plan)
pub live warnings = checks.warnings(@design, @findings)
pub live can_undo = @history.can_undo()
pub live can_redo = @history.can_redo()

// Returns whether the design was changed to this one.
pub fn set(changed: Design, slider: Slider? = none) -> ignorable Bool {
  if changed == @design or not may_save() { return false }
  pushed_off = changed.crates_pushed_off(@design)
  if pushed_off > 0 {
    toasts.show(
      "That leaves no room for {pushed_off.with_noun("crate", "crates")}.",
      kind: :warning,
    )
  }

  if slider is none or slider != @sliding { @history.record(@design) }
  @sliding = slider
  @saved.set(changed)
  true
}

// A tab may not have been told of another's save, as when it was frozen.
pub fn catch_up() { @saved.read_again() }

// An edit of a design that's out of date would erase the newer one, so it's refused.
fn may_save() -> Bool {
  shown = copy @design
  catch_up()
  if @design == shown { return true }

  toasts.show(
    "Another tab had changed this stand. Look it over, and try that again.",
    kind: :warning,
  )
  false
}

pub fn release_slider() { @sliding = none }

// Undo mustn't erase what another tab has done.
fn forget_history() {
  @history.clear()
  release_slider()
}

pub fn step_back() {
  if not may_save() { return }
  var restored = copy @design
  if @history.undo(edit restored) { @saved.set(restored) }
  release_slider()
}

pub fn step_forward() {
  if not may_save() { return }
  var restored = copy @design
  if @history.redo(edit restored) { @saved.set(restored) }
  release_slider()
}
