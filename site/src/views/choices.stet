// A group of buttons, of which one is pressed.
pub view Choices<T: Equal + Owned + Copy>(
  legend: Str,
  items: [T],
  chosen: T,
  on.choose: T,
  label: view(T),
  columns: Size? = none,
) {
  <fieldset class="choices" style.--columns={columns else items.size}>
    <legend>{legend}</legend>
    for i, item in items key i {
      <button type="button" aria-pressed={item == chosen} on.click={on.choose(item)}>
        label(item)
      </button>
    }
  </fieldset>
}
