import site
import widgets/toasts
import widgets/tooltips
import ./editor
import ./keys
import ./playback
import ./scene/scene { Scene }
import ./selection
import ./sheet/sheet { SetupSheet }
import ./views/figures { Balance, Outcome }
import ./views/layout_board { LayoutBoard }
import ./views/sidebar { Sidebar }
import ./views/stock_table { StockTable }
import ./views/timeline { Timeline }
import ./views/toolbar { Toolbar }

const config = site.Config { base: "./" }

var is_sheet_open = false

fn open_sheet() {
  playback.pause()
  editor.catch_up()
  @is_sheet_open = true
}

view Page() {
  <div class="app" on.keydown={keys.press(event)}>
    <Toolbar on.open_sheet={open_sheet()}/>
    if editor.is_unreadable {
      <p class="alert warning unread" role="alert">
        "Your saved stand couldn't be read, so this is another. Editing it will replace yours."
      </p>
    }
    <main>
      <section class="panel stage" aria-label="The stand, hour by hour">
        <Outcome/>
        <Scene
          plan={editor.plan}
          hour={playback.hour}
          chosen_id={selection.section?.id}
          flagged_ids={editor.findings.map(it => it.display.id())}
          on.check={selection.show(:checks)}
          on.choose={selection.choose(value)}
          on.add={selection.add_crate(value)}
        />
        <Timeline/>
        <Balance/>
      </section>
      <Sidebar/>
      <LayoutBoard/>
      <section class="panel padded">
        <header><h2>"Every piece"</h2><p>{playback.hour_text}</p></header>
        <StockTable plan={editor.plan} hour={playback.hour}/>
      </section>
    </main>
    if @is_sheet_open { <SetupSheet on.close={@is_sheet_open = false}/> }
    <toasts.ToastList/>
    <tooltips.Tooltips/>
  </div>
}
