// The stand's totals.
import ../editor
import ../playback
import ./units { kilograms }

// How the whole run turns out.
pub view Outcome() {
  live plan = editor.plan
  live closing = @plan.ledger_at(@plan.design.last_hour())
  live solid_heap_grams = @plan.grams(it => it.solid_heap_waste(@plan.design))

  <dl class="outcome">
    <div>
      <dt>"Looks full"</dt>
      <dd class="figure">"{@plan.average_fullness()}%"</dd>
      <dd>"on average over {@plan.design.days.with_noun("day", "days")}"</dd>
    </div>
    <div>
      <dt>"Thrown away"</dt>
      <dd class="figure">{kilograms(@plan.grams(it => it.closing().waste()))}</dd>
      <dd tabindex="0" data-tip="The same crates, kept looking full with no false bottoms">
        "solid heaps would waste {kilograms(@solid_heap_grams)}"
      </dd>
    </div>
    <div>
      <dt>"Sales missed"</dt>
      <dd class="figure" class.danger={@closing.missed > 0}>{@closing.missed.with_commas()}</dd>
      <dd>"of {(@closing.sold + @closing.missed).with_commas()} expected"</dd>
    </div>
  </dl>
}

// Where every piece is, at the hour that's showing.
pub view Balance() {
  live ledger = editor.plan.ledger_at(playback.hour)

  <p class="balance">
    <Term pieces={@ledger.opening} label="opening"/>
    <span class="sign">"+"</span>
    <Term pieces={@ledger.refills} label="refilled"/>
    <span class="sign">"="</span>
    <Term pieces={@ledger.sold} label="sold"/>
    <span class="sign">"+"</span>
    <Term pieces={@ledger.waste()} label="wasted"/>
    <span class="sign">"+"</span>
    <Term pieces={@ledger.remaining} label="remaining"/>
  </p>
}

view Term(pieces: Int, label: Str) {
  <span class="term"><b>{pieces.with_commas()}</b>" {label}"</span>
}
