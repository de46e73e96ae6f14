// What the settings panel is showing.
import ./editor
import ./rules/furniture { Row }

pub table Panel | label: Str {
  crate         | "Crate"
  stand         | "Stand"
  refills       | "Refills"
  checks        | "Checks"
}

pub var panel = Panel.crate

// The page is about peaches, so it opens on them.
var chosen_id = editor.design.sections.first_where(it => it.produce == :peaches)?.id

// If the chosen section has been removed, the first one takes its place.
pub live section =
  editor.design.sections.first_where(it => it.id == @chosen_id) else editor.design.sections.first()

pub fn show(wanted: Panel) { @panel = wanted }

pub fn choose(id: Int) {
  @chosen_id = id
  @panel = :crate
}

pub fn add_crate(row: Row) {
  added = editor.design.new_section(row) else return
  editor.set(editor.design.with_section(added))
  choose(added.id)
}
