// Each bench's design, its steps of Undo and Redo, and the best thrill that has been sealed there.
//
// A bench's design and steps come in three forms:
// - They're saved in two maps. Older pages saved only designs, and a design has to outlast damage
//   to its steps.
// - An `Entry` is one bench's share of those maps, just as it's saved, for backlog.stet to compare.
// - A `Work` has the design decoded and checked against its bench, ready to build on.
import json { Json }

import ./rules/bench { Bench, Objection }
import ./rules/code
import ./rules/design { Design }
import ./stage { Stage }
import ./work { History, Move, Work, read_saved }

// The maps go by a bench's id. A design is kept as its code. salvage.stet needs the histories last.
pub type Savings {
  pub readonly designs: Map<Text, Text> = Map(),
  pub readonly best_thrills: Map<Text, Int> = Map(),
  pub readonly histories: Map<Text, History> = Map(),
}
  claim every method except [keep_thrill] { @best_thrills == old @best_thrills }
  claim every method except [make] { @designs == old @designs and @histories == old @histories }

pub Savings is Json

pub type Outcome = made | no_step | refused(Objection) | missed_a_change

pub fn Savings.new() -> Savings {
  claim result.best_thrills.is_empty()

  Savings {}
}

// Puts savings together from parts that were salvaged or merged.
pub fn Savings.of(
  take designs: Map<Text, Text>,
  take best_thrills: Map<Text, Int>,
  take histories: Map<Text, History>,
) -> Savings {
  Savings { designs, best_thrills, histories }
}

// A saved design is passed over if it's damaged, or if the bench wouldn't take it.
fn Savings.design_for(self, bench: Bench) -> Design {
  saved = @designs.get(bench.id) else return bench.start
  read_saved(bench, saved) else bench.start
}

pub fn Savings.work_on(self, bench: Bench) -> Work {
  Work { design: @design_for(bench), history: @histories.get(bench.id) else History {} }
}

// Makes a change, an Undo or a Redo. `seen` is what the builder's tab takes the bench to hold.
pub fn Savings.make(edit self, bench: Bench, seen: Work, move: Move) -> Outcome {
  // Nothing is saved over work that the builder hasn't seen, on this bench or on any other.
  claim (result is :missed_a_change) == ((old self).work_on(bench) != seen)
  claim result is :made or identical(self, old self)
  claim every other: Text {
    other == bench.id
      or (@designs.get(other) == (old @designs).get(other)
        and @histories.get(other) == (old @histories).get(other))
  }

  // Any other move that the bench allows is made, and reads back as it was made.
  claim (result is :made)
    == ((old self).work_on(bench) == seen
      and seen.after(bench, move) is some(next)
      and bench.objection_to(next.design) is none)
  claim if result is :made and seen.after(bench, move) is some(next) {
    (if @work_on(bench) returns found { found == next })
      and if next.design == bench.start {
        not @designs.has(bench.id)
      } else {
        @designs.get(bench.id) == code.encode(next.design)
      }
  }

  if @work_on(bench) != seen { return :missed_a_change }
  next = seen.after(bench, move) else return :no_step
  if bench.objection_to(next.design) is some(objection) { return :refused(objection) }
  if next.design == bench.start {
    _ = @designs.swap_remove(bench.id)
  } else {
    @designs[bench.id] = code.encode(next.design)
  }

  @histories[bench.id] = next.history
  :made
}

// This is none until a machine has earned a seal on the bench.
pub fn Savings.best_thrill(self, bench: Bench) -> Int? { @best_thrills.get(bench.id) }

pub fn Savings.has_met(self, bench: Bench) -> Bool {
  bench.goal is some(goal) and @best_thrill(bench) is some(best) and best >= goal
}

// This takes a whole stage, and not a number, so that the thrill can only be that of a seal which
// the bench's own design has earned.
pub fn Savings.keep_thrill(edit self, stage: Stage) {
  spec was = (old @best_thrills).get(stage.bench.id)
  claim if stage.seal() is none { identical(self, old self) }
  claim if stage.seal() is some(seal) {
    @best_thrills.get(stage.bench.id) == max(seal.thrill(), was else 0)
  }

  // No other bench is given the credit, and no best is ever lost or lowered.
  claim every id, best in @best_thrills {
    id == stage.bench.id or (old @best_thrills).get(id) == best
  }

  claim every id, best in old @best_thrills { @best_thrills.get(id) is some(kept) and kept >= best }

  seal = stage.seal() else return
  @best_thrills[stage.bench.id] = max(seal.thrill(), @best_thrill(stage.bench) else 0)
}

// All that the savings hold of a bench's design and steps.
pub data Entry { design: Text? = none, history: History = History {} }

pub fn Savings.entry(self, id: Str) -> Entry {
  Entry { design: @designs.get(id), history: @histories.get(id) else History {} }
}
