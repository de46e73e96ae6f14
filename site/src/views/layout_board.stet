// The rows from above, with crates to drag within and between them.
import icons { Icon }
import extra/sortable
import ../editor
import ../rules/furniture { Row, max_rows }
import ../rules/layout { row_letter }
import ../rules/section { Section }
import ../selection
import ./picture { Picture }

pub view LayoutBoard() {
  live rows = List.filled_by(max_rows, row => editor.design.sections.filter(it => it.row == row))
  live board = sortable.board(
    @rows,
    section => section.id,
    section => Text(section.produce.label),
    flow: :across,
    on.move: editor.set(editor.design.with_move(value)),
  )

  <section class="panel padded">
    <header>
      <h2>"Layout"</h2>
      <p>"Drag a crate to move it. Row A is nearest to the shopper."</p>
    </header>
    for index in reverse 0..max_rows {
      if index >= editor.design.stand.rows and @rows[index].is_empty() { continue }
      letter = row_letter(index)
      <div class="shelf">
        <span class="code">{letter}</span>
        <sortable.Column board={@board} index={index} label="Row {letter}">
          view row(section) { <Chip section={section}/> }
        </sortable.Column>
        <Room row={Row(index)}/>
      </div>
    }
  </section>
}

view Chip(section: Section) {
  live has_room = editor.plan.display(section.id) is not none

  <span class="crate-chip" class.left-out={not @has_room}>
    <Picture produce={section.produce} size={28}/>
    <span>
      <b>{section.produce.label}</b>
      <small>
        "{section.crate.width.cm} cm" if not @has_room { ", no room" }
      </small>
    </span>

    // A crate that isn't in the picture can't be chosen there.
    if not @has_room {
      <button
        class="ghost icon small"
        aria-label="Edit the {section.produce.name}"
        on.click={selection.choose(section.id)}
      >
        <Icon name={icons.pencil}/>
      </button>
    }
  </span>
}

view Room(row: Row) {
  live free = editor.design.free_cm(row)

  if @free > 0 {
    <button
      class="small"
      aria-label="Add a crate to row {row_letter(row)}"
      on.click={selection.add_crate(row)}
    >
      <Icon name={icons.plus}/>"{@free} cm"
    </button>
  } else {
    <small class="muted">
      if row < editor.design.stand.rows { "Full" } else { "No shelf" }
    </small>
  }
}
