// The plan's warnings, each with a fix if one was found.
import icons { Icon }
import ../editor
import ../rules/advice { first_fix, fix_for, with_every_fix }
import ../rules/checks { Finding, Warning }
import ../rules/section { Section }
import ../selection
import ./picture { Picture }
import ./wording { describe, describe_left_out }

pub view Checklist() {
  if editor.warnings.is_empty() {
    <div class="all-clear">
      <Icon name={icons.circle_check}/>
      <h2>"Nothing to mend"</h2>
      <p>"No pile is too deep, no neighbor ripens another, and nothing sells out or spoils."</p>
    </div>
  }
  if editor.findings.size > 1 and first_fix(editor.findings, editor.plan) is not none {
    <button on.click={editor.set(with_every_fix(editor.design))}>
      <Icon name={icons.wand_sparkles}/>"Apply every fix"
    </button>
  }
  <ul class="findings" tabindex="-1">
    for warning in editor.warnings key key_of(warning) {
      match warning {
        :no_room(sections) => <LeftOut sections={sections}/>
        :in_crate(finding) => <Advice finding={finding}/>
      }
    }
  </ul>
  if editor.design.bare_cm() > 0 {
    <p class="muted">
      "{editor.design.bare_cm()} cm of shelf is bare. Press a + in the picture to fill it."
    </p>
  }
}

fn key_of(warning: Warning) -> Text {
  match warning {
    :no_room(_) => "no room"
    :in_crate(finding) => "{finding.trouble.name} {finding.display.id()}"
  }
}

view LeftOut(sections: [Section]) {
  live pronoun = if sections.size == 1 { "it" } else { "them" }

  <li>
    <h2>"No room"</h2>
    <p>"{describe_left_out(sections)} You can move {@pronoun} under Layout."</p>
    <div class="row">
      <button
        class="small fix"
        on.click={editor.set(editor.design.without(sections.map(it => it.id)))}
      >
        "Remove {@pronoun}"
      </button>
    </div>
  </li>
}

view Advice(finding: Finding) {
  live fix = fix_for(finding, editor.plan)

  <li>
    <h2><Picture produce={finding.display.produce()} size={28}/>{finding.trouble.title}</h2>
    <p>{describe(finding, editor.design)}</p>
    <div class="row">
      if @fix is some(fix) {
        <button class="small fix" on.click={editor.set(fix.design)}>{fix.label}</button>
      }
      <button class="small ghost" on.click={selection.choose(finding.display.id())}>
        "Edit {finding.display.spot.code()}"
      </button>
    </div>
  </li>
}
