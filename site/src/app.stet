import site
import widgets/shortcuts { Command }
import widgets/toasts
import widgets/tooltips
import ./editor
import ./playback
import ./scene/scene { Scene }
import ./selection
import ./sheet/sheet { SetupSheet }
import ./views/figures { Balance, Outcome }
import ./views/layout_board { LayoutBoard }
import ./views/sidebar { Sidebar }
import ./views/stock_table { StockTable }
import ./views/timeline { Timeline }
import ./views/toolbar { Toolbar }

const config = site.Config { base: "./" }

type Shortcut = undo | redo | play

const commands = [
  Command { id: Shortcut.undo, label: "Undo", keys: "mod+z" },
  Command { id: Shortcut.redo, label: "Redo", keys: "mod+shift+z" },
  Command { id: Shortcut.play, label: "Play or pause", keys: "p" },
]

var listener = shortcuts.Listener()
var is_sheet_open = false

fn open_sheet() {
  playback.pause()
  editor.catch_up()
  @is_sheet_open = true
}

fn press(key: KeyEvent) {
  shortcut = @listener.press(key, commands) else return
  match shortcut {
    :undo => editor.step_back()
    :redo => editor.step_forward()
    :play => playback.toggle()
  }
}

view Page() {
  <div class="app" on.keydown={press(event)}>
    <Toolbar on.open_sheet={open_sheet()}/>
    if editor.is_unreadable {
      <p class="alert warning unread" role="alert">
        "Your saved stand couldn't be read, so this is another. Editing it will replace yours."
      </p>
    }
    <main>
      <section class="panel stage" aria-label="The stand, hour by hour">
        <Outcome/>
        <Scene
          plan={editor.plan}
          hour={playback.hour}
          chosen_id={selection.section?.id}
          flagged_ids={editor.findings.map(it => it.display.id())}
          on.check={selection.show(:checks)}
          on.choose={selection.choose(value)}
          on.add={selection.add_crate(value)}
        />
        <Timeline/>
        <Balance/>
      </section>
      <Sidebar/>
      <LayoutBoard/>
      <section class="panel padded">
        <header><h2>"Every piece"</h2><p>{playback.hour_text}</p></header>
        <StockTable plan={editor.plan} hour={playback.hour}/>
      </section>
    </main>
    if @is_sheet_open { <SetupSheet on.close={@is_sheet_open = false}/> }
    <toasts.ToastList/>
    <tooltips.Tooltips/>
  </div>
}
