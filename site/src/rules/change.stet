// The kinds of change that a fix can make.
import ./clock { RoundTime, time_text }
import ./design { Design }
import ./furniture { Crate }
import ./layout { Spot }
import ./section { Section }
import ./week { Weekday }

// A round with no weekday is made on every day.
pub type Change =
  | use_crate(crate: Crate)
  | swap_with(other: Spot)
  | turn_mist_off
  | use_only_what_sells
  | add_round(oclock: RoundTime, weekday: Weekday?)

// Makes this change for the section that has this id. It's none if the design lacks that section,
// or the one to swap with.
pub fn Change.make(self, id: Int, design: Design) -> Design? {
  claim if result is some(changed) {
    changed.keeps_marks_and_trays_of(design) and changed.keeps_week_of(design)
  }

  section = try design.section(id)
  match self {
    :use_crate(crate) => design.with_section(Section { ..section, crate })
    :swap_with(other) => design.with_swap(section, try design.section(other.section.id))
    :turn_mist_off => design.with_section(Section { ..section, wants_mist: false })
    :use_only_what_sells => Design { ..design, policy: :what_sells }
    :add_round(oclock, none) => design.with_round(oclock, true)
    :add_round(oclock, some(weekday)) => Design {
      ..design,
      week: design.week.with_round(weekday, oclock),
    }
  }
}

// What the button says. `section` is as it was before the change.
pub fn Change.label(self, section: Section) -> Text {
  match self {
    :use_crate(crate) if crate.width == section.crate.width => "Use {bottom_of(crate)}"
    :use_crate(crate) => "Use a {crate.width.cm} cm crate with {bottom_of(crate)}"
    :swap_with(other) => "Swap with the {other.name()}"
    :turn_mist_off => "Turn its mist off"
    :use_only_what_sells => "Top up with only what will sell"
    :add_round(oclock, none) => "Add a round at {time_text(oclock)}"
    :add_round(oclock, some(weekday)) => "Add a round at {time_text(oclock)} on {weekday.label}"
  }
}

fn bottom_of(crate: Crate) -> Text {
  if crate.false_bottom_cm == 0 { return "no false bottom" }
  "a false bottom of {crate.false_bottom_cm} cm"
}
