import site
import ./editor
import ./playback
import ./scene/scene { Scene }
import ./views/figures { Balance, Outcome }
import ./views/timeline { Timeline }

const config = site.Config { base: "./" }

view Page() {
  <div class="app">
    <main>
      <section class="panel stage" aria-label="The stand, hour by hour">
        <Outcome/>
        <Scene plan={editor.plan} hour={playback.hour}/>
        <Timeline/>
        <Balance/>
      </section>
    </main>
  </div>
}
