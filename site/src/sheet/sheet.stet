// The setup sheet. While its dialog is open, the browser prints it in place of the page.
import icons { Icon }
import widgets/dialog
import ../editor
import ../rules/clock { opens_at, time_text }
import ../rules/plan { Plan }
import ../views/picture { Picture }
import ../views/stock_table { StockTable }
import ../views/wording { describe, describe_left_out }
import ./opening { OpeningTable }
import ./rounds { Rounds }
import ./to_order { OrderTable }

pub view SetupSheet(on.close) {
  live plan = editor.plan
  live design = editor.design

  <dialog.Dialog class="setup-sheet light" aria-label="The setup sheet" on.close={on.close()}>
    <header>
      <hgroup>
        <h2>"Setup sheet"</h2>
        <p>
          "{@design.stand.label}, tilted {@design.tilt}° · "
          "{@design.days.with_noun("day", "days")} from {@design.week.first.label} · "
          "{@design.climate.label}"
        </p>
      </hgroup>
      <div class="row">
        <button class="primary" on.click={Window.print()}>
          <Icon name={icons.printer}/>"Print"
        </button>
        <button class="ghost" on.click={on.close()}>"Close"</button>
      </div>
    </header>
    <StandMap plan={@plan}/>
    <Warnings/>
    <h3>"To order"</h3>
    <p>"The pieces that are put out each day, with the opening stock in the first."</p>
    <OrderTable plan={@plan}/>
    <h3>"Opening, at {time_text(opens_at)} on {@design.week.first.label}"</h3>
    <OpeningTable plan={@plan}/>
    <h3>"Refill rounds"</h3>
    <p>"Bring the first number, and stop filling at the second. Put the older pieces on top."</p>
    <Rounds plan={@plan}/>
    <h3>"Expected by the last closing"</h3>
    <StockTable plan={@plan} hour={@design.last_hour()} sortable={false}/>
  </dialog.Dialog>
}

view StandMap(plan: Plan) {
  <figure class="map">
    for row in reverse 0..plan.design.stand.rows {
      <div>
        for display in plan.displays key display.id() {
          if display.spot.row() != row { continue }
          <span style.width="{F64(display.pile.crate.width.cm) * 100.0 / F64(plan.design.stand.width_cm)}%">
            <Picture produce={display.produce()} size={24}/>
            <b>{display.spot.code()}</b>
            {display.produce().label}
          </span>
        }
      </div>
    }
    <figcaption>"The shopper stands here."</figcaption>
  </figure>
}

view Warnings() {
  <h3>"Checks"</h3>
  <ul>
    if editor.warnings.is_empty() {
      <li>"Crushing depth, ripening neighbors and mist are all clear."</li>
    }
    for i, warning in editor.warnings key i {
      match warning {
        :no_room(sections) => <li>{describe_left_out(sections)}</li>
        :in_crate(finding) => <li>{describe(finding, editor.design)}</li>
      }
    }
  </ul>
}
