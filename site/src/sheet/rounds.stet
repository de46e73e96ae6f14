// What to bring on each refill round.
import fields { Fields }
import extra/data_table { column }
import ../rules/clock { day_of, oclock_of, time_text }
import ../rules/display { Display }
import ../rules/plan { Plan }
import ../rules/section { loose }
import ../rules/week { Weekday }
import ../views/units { kilograms, tray_note }

// More than this wouldn't fit across a sheet of paper. Counts of trays make the columns wider.
fn rounds_per_table(plan: Plan) -> Int {
  if plan.displays.all(it => it.terms.pieces_per_tray == loose) { 4 } else { 3 }
}

// `level` is what the crate holds afterward.
data Refill is Fields { pieces: Int, level: Int, trays: Int? }
data Line is Fields { crate: Text, refills: List<Refill> }

fn line_for(display: Display, hours: [Size]) -> Line {
  Line {
    crate: display.spot.title(),
    refills: hours.map(hour => Refill {
      pieces: display.brought_at(hour),
      level: display.ledgers[hour].remaining,
      trays: display.trays_at(hour),
    }),
  }
}

pub view Rounds(plan: Plan) {
  live refill_hours = plan.round_hours().filter(hour => hour > 0)

  if @refill_hours.is_empty() { <p>"There are none."</p> }
  for day in 0..plan.design.days {
    hours_of_day = @refill_hours.filter(hour => day_of(hour) == day)
    for part, hours in hours_of_day.chunks(rounds_per_table(plan)) key part {
      <RoundsTable plan={plan} weekday={plan.design.week.weekday(day)} hours={hours}/>
    }
  }
}

view RoundsTable(plan: Plan, weekday: Weekday, hours: [Size]) {
  // A round's column is named by its position in `hours`.
  live round_columns = List.filled_by(
    hours.size,
    i => column("{i}", heading(plan, hours[i]), numeric: true, has_data: false),
  )
  live columns = [column("crate", weekday.label, sortable: false)] + @round_columns
  live lines = plan.in_order().map(display => line_for(display, hours))
  live table = data_table.table(@lines, line => line.crate, @columns)

  <data_table.Table table={@table} label="Rounds on {weekday.label}" class="rounds" cards={false}>
    view cell(line, field) {
      if field.to_int() is some(position) {
        if line.refills.get(position) is some(refill) and refill.pieces > 0 {
          <b>"+{refill.pieces}"</b>
          <span class="muted">" to {refill.level}{tray_note(refill.trays)}"</span>
        } else {
          "–"
        }
      } else {
        {line.crate}
      }
    }
  </data_table.Table>
}

fn heading(plan: Plan, hour: Size) -> Text {
  "{time_text(oclock_of(hour))} ({kilograms(plan.grams(display => display.brought_at(hour)))})"
}
