// How far a round tops the crates up, and the rounds of every day.
import ../editor
import ../rules/clock { opens_at, round_times, time_text }
import ../rules/design { Design }
import ../rules/stocking { Policy }
import ./choices { Choices }

live current = editor.design

table explain(policy: Policy) -> Str {
  :what_sells => "Nothing is put out that would spoil first, so a slow seller may look thin."
  :heaped     => "Each round fills every crate as far as its fruit can bear, even if some will spoil."
}

pub view RefillSettings() {
  <div>
    <Choices
      legend="Top up with"
      items={Policy.all}
      chosen={@current.policy}
      on.choose={editor.set(Design { ..@current, policy: value })}
    >
      view label(policy) { {policy.label} }
    </Choices>
    <p class="hint">{explain(@current.policy)}</p>
  </div>
  <div>
    <fieldset class="choices" style.--columns="4">
      <legend>"Refill rounds"</legend>
      <button type="button" aria-pressed="true" disabled>{time_text(opens_at)}</button>
      for oclock in round_times() {
        is_made = @current.rounds.has(oclock)
        <button
          type="button"
          aria-pressed={is_made}
          on.click={editor.set(@current.with_round(oclock, not is_made))}
        >
          {time_text(oclock)}
        </button>
      }
    </fieldset>
    <p class="hint">
      "There's always one at opening. The rushes are at 11:00 and 18:00. "
      "Under Week, a day can have extra rounds of its own."
    </p>
  </div>
}
