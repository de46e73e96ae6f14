// What the settings panel is showing.
import ./editor
import ./rules/furniture { Row }

pub table Panel | label: Str {
  crate         | "Crate"
  stand         | "Stand"
  week          | "Week"
  refills       | "Refills"
  checks        | "Checks"
}

pub var panel = Panel.crate
var chosen_id = first_choice()

// If the chosen section has been removed, the first one takes its place.
pub live section =
  editor.design.sections.first_where(it => it.id == @chosen_id) else editor.design.sections.first()

// The page is about peaches, so a design opens on them.
fn first_choice() -> Int? {
  editor.design.sections.first_where(it => it.produce == :peaches)?.id
}

pub fn start_over() { @chosen_id = first_choice() }
pub fn show(wanted: Panel) { @panel = wanted }

pub fn choose(id: Int) {
  @chosen_id = id
  @panel = :crate
}

pub fn add_crate(row: Row) {
  added = editor.design.new_section(row) else return
  if editor.set(editor.design.with_section(added)) { choose(added.id) }
}
