// How far a round tops the crates up, and the rounds of every day.
import ../editor
import ../rules/clock { opens_at, time_text }
import ../rules/design { Design }
import ../rules/stocking { Policy }
import ./choices { Choices }
import ./round_buttons { RoundButtons }

live current = editor.design

table explain(policy: Policy) -> Str {
  :what_sells => "Nothing is put out that would spoil first, so a slow seller may look thin."
  :heaped     => "Each round fills every crate as far as its fruit can bear, even if some will spoil."
}

pub view RefillSettings() {
  <div>
    <Choices
      legend="Top up with"
      items={Policy.all}
      chosen={@current.policy}
      on.choose={editor.set(Design { ..@current, policy: value })}
    >
      view label(policy) { {policy.label} }
    </Choices>
    <p class="hint">{explain(@current.policy)}</p>
  </div>
  <div>
    <fieldset class="choices" style.--columns="4">
      <legend>"Refill rounds"</legend>
      <button type="button" aria-pressed="true" disabled>{time_text(opens_at)}</button>
      <RoundButtons
        rounds={@current.rounds}
        on.choose={editor.set(@current.with_round(value.oclock, value.is_made))}
      />
    </fieldset>
    <p class="hint">
      "There's always one at opening. The rushes are at 11:00 and 18:00. "
      "Under Week, a day can have extra rounds of its own."
    </p>
  </div>
}
