// Keeps the savings in the browser between visits, and the same in every tab.
import storage
import widgets/toasts

import ./backlog { Backlog }
import ./benches/catalog
import ./rules/bench { Bench }
import ./salvage { read_savings }
import ./savings { Outcome, Savings }
import ./stage { Stage }
import ./work { Move, Work }

const storage_key = "marble-run"

live shelf = storage.slot(storage_key, Savings(), from_text: read_savings)

// After a failed save, the slot no longer takes in what other tabs save. So until a save works, the
// storage is read directly, and this tab's own work is laid over it.
var backlog: Backlog? = none
var stored = Savings()

live other_tabs =
  storage.watch(storage_key, on.outside_change: if @backlog is not none { read_storage() })

live shown = if @backlog is some(unsaved) { unsaved.laid_on(@stored) } else { @shelf.value }

pub fn work_on(bench: Bench) -> Work { @shown.work_on(bench) }
pub fn best_thrill(bench: Bench) -> Int? { @shown.best_thrill(bench) }
pub fn has_met(bench: Bench) -> Bool { @shown.has_met(bench) }

pub fn make(bench: Bench, seen: Work, move: Move) -> Outcome {
  Saved { outcome, overtaken } = save(it => it.make(bench, seen, move))

  // For the move's own bench, the outcome says so.
  report(overtaken.filter(id => id != bench.id))
  outcome
}

pub fn save_thrill(stage: Stage) { report(save(it => it.keep_thrill(stage)).overtaken) }

// What a change returned, and the ids of the benches whose unsaved work gave way to another tab's.
data Saved<R> { outcome: R, overtaken: List<Text> = [] }

// Saves a change along with any backlog.
fn save<R: Owned>(change: pure fn(edit Savings) -> R) -> Saved<R> {
  saved = if @backlog is some(unsaved) {
    read_storage()
    var merge = unsaved.merged_with(@stored)
    outcome = change(edit merge.savings)
    @shelf.set(merge.savings)
    Saved { outcome, overtaken: merge.overtaken }
  } else {
    Saved { outcome: @shelf.change(change) }
  }

  @backlog = none
  if @shelf.has_failed {
    read_storage()
    @backlog = Backlog(@stored, @shelf.value)
  }

  saved
}

fn read_storage() {
  @stored = if Storage.get(:local, storage_key) is some(text) {
    read_savings(text) else Savings()
  } else {
    Savings()
  }
}

fn report(overtaken: [Text]) {
  for id in overtaken {
    bench = catalog.find(id) else panic("only a bench can be built on")
    toasts.show(
      "Another tab had changed {bench.title}, so your unsaved changes there were dropped."
    )
  }
}
