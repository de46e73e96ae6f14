import icons { Icon }
import widgets/menus
import widgets/toasts
import ../editor
import ../playback
import ../rules/examples { Example }
import ../selection

fn start_from(example: Example) {
  if editor.set(example.design()) {
    toasts.show("Started from “{example.label}”. Undo brings your stand back.")
  }

  playback.go_to(0)
  selection.start_over()
}

pub view Toolbar(on.open_sheet) {
  <header class="masthead">
    <img src="./produce/peaches.svg" alt="" width="44" height="44"/>
    <hgroup>
      <h1>"Produce Stand Builder"</h1>
      <p>"Look full, and hold only what will sell."</p>
    </hgroup>
    <div class="row">
      <button
        class="ghost icon"
        aria-label="Undo"
        data-tip="Undo"
        disabled={not editor.can_undo}
        on.click={editor.step_back()}
      >
        <Icon name={icons.undo_2}/>
      </button>
      <button
        class="ghost icon"
        aria-label="Redo"
        data-tip="Redo"
        disabled={not editor.can_redo}
        on.click={editor.step_forward()}
      >
        <Icon name={icons.redo_2}/>
      </button>
      <menus.Menu class="ghost">
        view label() { "Start from" <Icon name={icons.chevron_down}/> }
        for example in Example.all {
          <menus.MenuItem on.click={start_from(example)}>{example.label}</menus.MenuItem>
        }
      </menus.Menu>
      <button class="primary" disabled={editor.plan.displays.is_empty()} on.click={on.open_sheet()}>
        <Icon name={icons.clipboard_list}/>"Setup sheet"
      </button>
    </div>
  </header>
}
