import editing { Draft }
import widgets/toasts
import ../keys

// A field that's tied to a number refuses bad text by itself, in words that can't be changed. A
// draft takes any text, and leaves the refusing to this view.
pub view NumberField(number: Int, low: Int, high: Int, on.enter: Int, ...input) {
  var typed = Draft.of(number)

  // Whether anything has been typed and not yet entered.
  var is_pending = false

  fn show_plan() {
    @typed.set(number)
    @is_pending = false
  }

  task follow_design {
    restart on number

    show_plan()
  }

  // The field goes back to the plan's figure, and follows that if the new one is taken.
  fn enter() {
    if not @is_pending { return }
    if @typed.value() is some(entered) and low <= entered <= high {
      on.enter(entered)
    } else {
      toasts.show("Enter a whole number from {low} to {high}.", kind: :warning)
    }

    show_plan()
  }

  fn press(key: KeyEvent) {
    if key.key == "Enter" { enter() }
    shortcut = keys.take_undo_or_redo(key) else return
    if @is_pending { show_plan() } else { keys.run(shortcut) }
  }

  // The browser reports no change if the same figure is typed again, but that's entered too.
  <input
    ...
    inputmode="numeric"
    value={edit @typed}
    on.input={@is_pending = true}
    on.change={enter()}
    on.blur={enter()}
    on.keydown={press(event)}
  />
}
