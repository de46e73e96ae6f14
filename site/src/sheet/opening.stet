// How to build each crate, and what to put in it for opening.
import fields { Fields }
import extra/data_table { column }
import ../rules/display { Display }
import ../rules/plan { Plan }
import ../views/units { kilograms, tray_note }

data Line is Fields {
  crate: Text,
  size: Text,
  false_bottom: Text,
  water: Text,
  life: Text,
  limit: Text,
  pieces: Text,
  weight: Text,
}

fn line_for(display: Display) -> Line {
  crate = display.pile.crate
  Line {
    crate: display.spot.title(),
    size: "{crate.width.cm} × {crate.depth.cm} cm",
    false_bottom: if crate.false_bottom_cm == 0 { "None" } else { "{crate.false_bottom_cm} cm" },
    water: water_note(display),
    life: "{display.terms.life} h",
    limit: display.pile.layers.with_noun("layer", "layers"),
    pieces: "{display.brought_at(0)}{tray_note(display.trays_at(0))}",
    weight: kilograms(display.brought_at(0) * display.produce().piece().grams),
  }
}

// This goes by the plan, and never by whether mist was asked for.
fn water_note(display: Display) -> Str {
  claim (result == "On") == display.is_spraying

  if display.is_spraying { return "On" }
  if display.spot.section.stays_dry() { "Keep dry" } else { "Off" }
}

pub view OpeningTable(plan: Plan) {
  live columns = [
    column("crate", "Crate", sortable: false),
    column("pieces", "Pieces", sortable: false, numeric: true, cell_class: "quantity"),
    column("weight", "About", sortable: false),
    column("size", "Width × depth", sortable: false),
    column("false_bottom", "False bottom", sortable: false),
    column("limit", "At most", sortable: false),
    column("water", "Mist", sortable: false),
    column("life", "Pull after", sortable: false, numeric: true),
  ]
  live table = data_table.table(plan.in_order().map(line_for), line => line.crate, @columns)

  <data_table.Table table={@table} label="Opening quantities" class="opening" cards={false}/>
}
