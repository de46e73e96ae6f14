// How much of each produce to order for each open day.
import fields { Fields }
import extra/data_table { column }
import ../rules/order { Order, orders }
import ../rules/plan { Plan }
import ../views/units { kilograms }

data Line is Fields { produce: Text, daily: List<Int>, pieces: Int, weight: Text }

fn line_for(order: Order) -> Line {
  Line {
    produce: order.produce.label,
    daily: order.daily,
    pieces: order.pieces(),
    weight: kilograms(order.grams()),
  }
}

pub view OrderTable(plan: Plan) {
  live names = plan.design.open_days().map(day => plan.design.week.weekday(day).label)

  // A day's column is named by its position in `daily`.
  live day_columns =
    List.filled_by(@names.size, i => column("{i}", @names[i], numeric: true, has_data: false))
  live columns = [column("produce", "Produce", sortable: false)] + @day_columns + [
    column("pieces", "In all", sortable: false, cell_class: "quantity"),
    column("weight", "About", sortable: false, numeric: true),
  ]
  live table = data_table.table(orders(plan).map(line_for), line => line.produce, @columns)

  <data_table.Table table={@table} label="To order" class="order pin-first" cards={false}>
    view cell(line, field) {
      if field.to_int() is some(position) {
        if line.daily.get(position) is some(pieces) { "{pieces}" }
      } else {
        {@table.cell_text(line, field)}
      }
    }
  </data_table.Table>
}
