// Each bench's design, and the best thrill that has been sealed there.
import json { Json }

import ./rules/bench { Bench }
import ./rules/code
import ./rules/design { Design }
import ./stage { Stage }

// Both maps go by a bench's id. A design is kept as its code.
pub type Savings { designs: Map<Text, Text> = Map(), best_thrills: Map<Text, Int> = Map() }
  claim every method except [keep_thrill] { @best_thrills == old @best_thrills }
  claim every method except [keep_design] { @designs == old @designs }

pub Savings is Json

pub fn Savings.new() -> Savings {
  claim result.best_thrills.is_empty()

  Savings {}
}

// A saved design is passed over if it's damaged, or if the bench wouldn't take it.
pub fn Savings.design_for(self, bench: Bench) -> Design {
  saved = @designs.get(bench.id) else return bench.start
  design = code.decode(saved) else return bench.start
  if bench.objection_to(design) is none { design } else { bench.start }
}

// `before` is the design that the stage's was made from.
pub fn Savings.keep_design(edit self, stage: Stage, before: Design) {
  spec id = stage.bench.id

  // Nothing is saved over work that the builder hasn't seen, on this bench or on any other.
  claim if (old self).design_for(stage.bench) != before { identical(self, old self) }
  claim every other: Text {
    other == id or @designs.get(other) == (old @designs).get(other)
  }

  claim if (old self).design_for(stage.bench) == before {
    if stage.design == stage.bench.start {
      not @designs.has(id)
    } else {
      @designs.get(id) == code.encode(stage.design)
    }
  }

  if @design_for(stage.bench) != before { return }
  if stage.design == stage.bench.start {
    _ = @designs.swap_remove(stage.bench.id)
  } else {
    @designs[stage.bench.id] = code.encode(stage.design)
  }
}

// This is none until a machine has earned a seal on the bench.
pub fn Savings.best_thrill(self, bench: Bench) -> Int? { @best_thrills.get(bench.id) }

pub fn Savings.has_met(self, bench: Bench) -> Bool {
  bench.goal is some(goal) and @best_thrill(bench) is some(best) and best >= goal
}

// This takes a whole stage, and not a number, so that the thrill can only be that of a seal which
// the bench's own design has earned.
pub fn Savings.keep_thrill(edit self, stage: Stage) {
  spec was = (old @best_thrills).get(stage.bench.id)
  claim if stage.seal() is none { identical(self, old self) }
  claim if stage.seal() is some(seal) {
    @best_thrills.get(stage.bench.id) == max(seal.thrill(), was else 0)
  }

  // No other bench is given the credit, and no best is ever lost or lowered.
  claim every id, best in @best_thrills {
    id == stage.bench.id or (old @best_thrills).get(id) == best
  }

  claim every id, best in old @best_thrills { @best_thrills.get(id) is some(kept) and kept >= best }

  seal = stage.seal() else return
  @best_thrills[stage.bench.id] = max(seal.thrill(), @best_thrill(stage.bench) else 0)
}
