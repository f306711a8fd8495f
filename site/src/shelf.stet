// Keeps the savings in the browser between visits, and the same in every tab.
import storage

import ./rules/bench { Bench }
import ./rules/design { Design }
import ./savings { Savings }
import ./stage { Stage }

live shelf = storage.slot("marble-run", Savings())

pub fn design_for(bench: Bench) -> Design { @shelf.value.design_for(bench) }
pub fn best_thrill(bench: Bench) -> Int? { @shelf.value.best_thrill(bench) }
pub fn has_met(bench: Bench) -> Bool { @shelf.value.has_met(bench) }

pub fn save_design(stage: Stage, before: Design) {
  @shelf.change(it => it.keep_design(stage, before))
}

pub fn save_thrill(stage: Stage) { @shelf.change(it => it.keep_thrill(stage)) }
