// The design that's being edited, which is saved in the browser, and the plan that follows from it.
import storage
import ./rules/examples { Example }
import ./rules/plan { Plan }

live saved = storage.slot("design", Example.summer.design())

pub live design = @saved.value
pub live plan = Plan(@design)
