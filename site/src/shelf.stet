// What the browser keeps between visits: each bench's design, and the best thrill sealed there.
import json { Json }
import storage

import ./rules/bench { Bench }
import ./rules/code
import ./rules/design { Design }

// Both maps go by a bench's id. A design is kept as its code.
data Shelf { designs: Map<Text, Text> = Map(), best_thrills: Map<Text, Int> = Map() }
Shelf is Json

live shelf = storage.slot("marble-run", Shelf {})

pub fn design_for(bench: Bench) -> Design {
  saved = @shelf.value.designs.get(bench.id) else return bench.start
  design = code.decode(saved) else return bench.start
  if bench.objection_to(design) is none { design } else { bench.start }
}

pub fn save_design(bench: Bench, design: Design) {
  @shelf.change(it => {
    if design == bench.start {
      _ = it.designs.swap_remove(bench.id)
    } else {
      it.designs[bench.id] = code.encode(design)
    }
  })
}

// This is none until a machine has earned a seal on the bench.
pub fn best_thrill(bench: Bench) -> Int? { @shelf.value.best_thrills.get(bench.id) }

pub fn has_met(bench: Bench) -> Bool {
  bench.goal is some(goal) and best_thrill(bench) is some(best) and best >= goal
}

pub fn save_thrill(bench: Bench, thrill: Int) {
  @shelf.change(it => it.best_thrills[bench.id] = max(thrill, it.best_thrills.get(bench.id) else 0))
}
