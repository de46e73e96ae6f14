// Chooses the fix for a finding: the best proposed change that's safe. `is_safe` is proved whatever
// is proposed, so proposals.stet and ranking.stet need no claims, and are free to guess.
import ./checks { Finding, findings }
import ./design { Design }
import ./plan { Plan }
import ./proposals { proposals }

pub data Fix { label: Text, design: Design }

// All that a fix must keep. No change in change.stet can break the first two, and `is_no_worse`
// turns down any that would break the others. A fix is only another design, so it can't break a
// rule that every plan keeps.
spec fn is_safe(fixed: Design, before: Plan) -> Bool {
  fixed.keeps_marks_and_trays_of(before.design)
    and fixed.keeps_week_of(before.design)
    and Plan(fixed).losses() <= before.losses()
    and Plan(fixed).keeps_crates_stocked(before)
}

pub fn fix_for(finding: Finding, plan: Plan) -> Fix? {
  claim if result is some(fix) { is_safe(fix.design, plan) }

  section = finding.display.spot.section
  for change in proposals(finding, plan.design) {
    design = change.make(section.id, plan.design) else continue
    if is_no_worse(Plan(design), plan) { return Fix { label: change.label(section), design } }
  }

  none
}

// Losses alone won't tell, since an empty crate may miss fewer sales than a full one spoils.
fn is_no_worse(fixed: Plan, before: Plan) -> Bool {
  fixed.losses() <= before.losses() and before.displays.all(was => {
    not was.is_stocked() or fixed.displays.any(now => now.id() == was.id() and now.is_stocked())
  })
}

pub fn first_fix(found: [Finding], plan: Plan) -> Fix? {
  claim if result is some(fix) { is_safe(fix.design, plan) }

  for finding in found {
    if fix_for(finding, plan) is some(fix) { return fix }
  }

  none
}

// One fix can call for another, so this also stops if they lead back to an earlier design.
pub fn with_every_fix(design: Design) -> Design {
  claim is_safe(result, Plan(design))

  var plan = Plan(design)
  var seen = List<Design>()
  while not seen.has(plan.design) {
    invariant plan == Plan(plan.design) and is_safe(plan.design, Plan(design))

    seen.push(plan.design)
    fix = first_fix(findings(plan), plan) else break
    plan = Plan(fix.design)
  }

  plan.design
}
