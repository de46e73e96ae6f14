import site
import ./rules/examples { Example }
import ./rules/plan { Plan }
import ./scene/scene { Scene }

const config = site.Config { base: "./" }

view Page() {
  <main><Scene plan={Plan(Example.summer.design())} hour={0}/></main>
}
