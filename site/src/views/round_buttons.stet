import ../rules/clock { RoundTime, round_times, time_text }
import ../rules/week { Weekday }

pub data RoundChoice { oclock: RoundTime, is_made: Bool }

// A button for each time at which a round can be made, to go inside an element of class "choices".
// Those for one weekday are named by it, since every weekday has a set.
pub view RoundButtons(
  rounds: [RoundTime],
  on.choose: RoundChoice,
  note: view(RoundTime),
  weekday: Weekday? = none,
) {
  for oclock in round_times() {
    is_made = rounds.has(oclock)
    <button
      type="button"
      aria-label={weekday.map(it => "{time_text(oclock)} on {it.label}")}
      aria-pressed={is_made}
      on.click={on.choose(RoundChoice { oclock, is_made: not is_made })}
    >
      {time_text(oclock)}
      note(oclock)
    </button>
  }
}
