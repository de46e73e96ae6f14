import editing { Draft }
import widgets/toasts

// A field that's tied to a number refuses bad text by itself, in words that can't be changed. A
// draft takes any text, and leaves the refusing to this view.
pub view NumberField(number: Int, low: Int, high: Int, on.enter: Int, ...input) {
  var typed = Draft.of(number)

  task follow_design {
    restart on number

    @typed.set(number)
  }

  // The field goes back to the plan's figure, and follows that if the new one is taken.
  fn enter() {
    if @typed.value() is some(entered) and low <= entered <= high {
      on.enter(entered)
    } else {
      toasts.show("Enter a whole number from {low} to {high}.", kind: :warning)
    }

    @typed.set(number)
  }

  <input ... inputmode="numeric" value={edit @typed} on.change={enter()}/>
}
