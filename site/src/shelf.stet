// Keeps the savings in the browser between visits, and the same in every tab.
import storage

import ./rules/bench { Bench }
import ./savings { Outcome, Savings }
import ./stage { Stage }
import ./work { Move, Work }

live shelf = storage.slot("marble-run", Savings(), from_text: savings.from_text)

pub fn work_on(bench: Bench) -> Work { @shelf.value.work_on(bench) }
pub fn best_thrill(bench: Bench) -> Int? { @shelf.value.best_thrill(bench) }
pub fn has_met(bench: Bench) -> Bool { @shelf.value.has_met(bench) }

pub fn make(bench: Bench, seen: Work, move: Move) -> Outcome {
  @shelf.change(it => it.make(bench, seen, move))
}

pub fn save_thrill(stage: Stage) { @shelf.change(it => it.keep_thrill(stage)) }
