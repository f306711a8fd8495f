// Each bench's design, its steps of Undo and Redo, and the best thrill that has been sealed there.
import json { Json }

import ./rules/bench { Bench, Objection }
import ./rules/code
import ./rules/design { Design }
import ./stage { Stage }
import ./work { History, Move, Work, read_saved }

// The maps go by a bench's id. A design is kept as its code.
pub type Savings {
  designs: Map<Text, Text> = Map(),
  best_thrills: Map<Text, Int> = Map(),
  histories: Map<Text, History> = Map(),
}
  claim every method except [keep_thrill] { @best_thrills == old @best_thrills }
  claim every method except [make] { @designs == old @designs and @histories == old @histories }

pub Savings is Json

pub type Outcome = made | no_step | refused(Objection) | missed_a_change

pub fn Savings.new() -> Savings {
  claim result.best_thrills.is_empty()

  Savings {}
}

pub fn from_text(text: Str) -> Savings? { json.try_decode<Savings>(text) else try salvage(text) }

// The savings as they're stored, with each bench's steps still to be read.
data Stored {
  designs: Map<Text, Text> = Map(),
  best_thrills: Map<Text, Int> = Map(),
  histories: Map<Text, json.RawJson> = Map(),
}

Stored is Json

// Steps that can't be read are left out, so that they cost no design and no best thrill.
fn salvage(text: Str) -> Savings? {
  stored = json.try_decode<Stored>(text) else try json.try_decode<Stored>(without_histories(text))
  var histories = Map<Text, History>()
  for id, steps in stored.histories {
    histories[id] = json.try_decode<History>(steps.text()) else continue
  }

  Savings { designs: stored.designs, best_thrills: stored.best_thrills, histories }
}

// The histories are written last, so they can be cut off even if they're no longer JSON.
fn without_histories(text: Str) -> Text { text.cut_text(`"histories"`).0 + `"histories":{}}` }

// A saved design is passed over if it's damaged, or if the bench wouldn't take it.
fn Savings.design_for(self, bench: Bench) -> Design {
  saved = @designs.get(bench.id) else return bench.start
  read_saved(bench, saved) else bench.start
}

pub fn Savings.work_on(self, bench: Bench) -> Work {
  Work { design: @design_for(bench), history: @histories.get(bench.id) else History {} }
}

// Makes a change, an Undo or a Redo. `seen` is what the builder's tab takes the bench to hold.
pub fn Savings.make(edit self, bench: Bench, seen: Work, move: Move) -> Outcome {
  // Nothing is saved over work that the builder hasn't seen, on this bench or on any other.
  claim (result is :missed_a_change) == ((old self).work_on(bench) != seen)
  claim result is :made or identical(self, old self)
  claim every other: Text {
    other == bench.id
      or (@designs.get(other) == (old @designs).get(other)
        and @histories.get(other) == (old @histories).get(other))
  }

  // Any other move that the bench allows is made, and reads back as it was made.
  claim (result is :made)
    == ((old self).work_on(bench) == seen
      and seen.after(bench, move) is some(next)
      and bench.objection_to(next.design) is none)
  claim if result is :made and seen.after(bench, move) is some(next) {
    (if @work_on(bench) returns found { found == next })
      and if next.design == bench.start {
        not @designs.has(bench.id)
      } else {
        @designs.get(bench.id) == code.encode(next.design)
      }
  }

  if @work_on(bench) != seen { return :missed_a_change }
  next = seen.after(bench, move) else return :no_step
  if bench.objection_to(next.design) is some(objection) { return :refused(objection) }
  if next.design == bench.start {
    _ = @designs.swap_remove(bench.id)
  } else {
    @designs[bench.id] = code.encode(next.design)
  }

  @histories[bench.id] = next.history
  :made
}

// This is none until a machine has earned a seal on the bench.
pub fn Savings.best_thrill(self, bench: Bench) -> Int? { @best_thrills.get(bench.id) }

pub fn Savings.has_met(self, bench: Bench) -> Bool {
  bench.goal is some(goal) and @best_thrill(bench) is some(best) and best >= goal
}

// This takes a whole stage, and not a number, so that the thrill can only be that of a seal which
// the bench's own design has earned.
pub fn Savings.keep_thrill(edit self, stage: Stage) {
  spec was = (old @best_thrills).get(stage.bench.id)
  claim if stage.seal() is none { identical(self, old self) }
  claim if stage.seal() is some(seal) {
    @best_thrills.get(stage.bench.id) == max(seal.thrill(), was else 0)
  }

  // No other bench is given the credit, and no best is ever lost or lowered.
  claim every id, best in @best_thrills {
    id == stage.bench.id or (old @best_thrills).get(id) == best
  }

  claim every id, best in old @best_thrills { @best_thrills.get(id) is some(kept) and kept >= best }

  seal = stage.seal() else return
  @best_thrills[stage.bench.id] = max(seal.thrill(), @best_thrill(stage.bench) else 0)
}

// All that the savings hold of a bench's design and steps.
data Entry { design: Text? = none, history: History = History {} }

fn Savings.entry(self, id: Str) -> Entry {
  Entry { design: @designs.get(id), history: @histories.get(id) else History {} }
}

// A bench's unsaved entry, and the one that was stored when that work began.
data Draft { began_on: Entry, entry: Entry }

// Whether another tab has saved work there since. An entry that has been wiped is nobody's work.
fn Draft.is_overtaken(self, stored: Entry) -> Bool {
  stored != @began_on and stored != @entry and stored != Entry {}
}

// What a tab has done that the browser had no room to save. The maps go by a bench's id.
pub type Backlog { drafts: Map<Text, Draft>, best_thrills: Map<Text, Int> }

// Finds what `own` has that `stored` hasn't. Every bench that has been built on has a history.
pub fn Backlog.new(stored: Savings, own: Savings) -> Backlog {
  claim every id: Text {
    result.drafts.get(id)
      == if own.histories.has(id) and own.entry(id) != stored.entry(id) {
        Draft { began_on: stored.entry(id), entry: own.entry(id) }
      } else {
        none
      }
  }

  claim every id, best in own.best_thrills {
    stored.best_thrills.get(id) == best or result.best_thrills.get(id) == best
  }

  var drafts = Map<Text, Draft>()
  for id, _ in own.histories {
    draft = Draft { began_on: stored.entry(id), entry: own.entry(id) }
    if draft.entry != draft.began_on { drafts[id] = draft }
  }

  var best_thrills = own.best_thrills
  best_thrills.retain((id, best) => stored.best_thrills.get(id) != best)
  Backlog { drafts, best_thrills }
}

// The savings as this tab sees them.
pub fn Backlog.laid_on(self, stored: Savings) -> Savings {
  claim every id: Text {
    result.entry(id) == (@drafts.get(id)?.entry else stored.entry(id))
  }

  claim every id: Text {
    result.best_thrills.get(id) == higher(@best_thrills.get(id), stored.best_thrills.get(id))
  }

  var designs = stored.designs, histories = stored.histories
  for id, draft in @drafts {
    invariant every other: Text {
      if @drafts.get(other) is some(done) and not _rest.has(other) {
        designs.get(other) == done.entry.design and histories.get(other) == done.entry.history
      } else {
        designs.get(other) == stored.designs.get(other)
          and histories.get(other) == stored.histories.get(other)
      }
    }

    if draft.entry.design is some(design) {
      designs[id] = design
    } else {
      _ = designs.swap_remove(id)
    }

    histories[id] = draft.entry.history
  }

  var best_thrills = stored.best_thrills
  for id, best in @best_thrills {
    invariant every other: Text {
      best_thrills.get(other) == higher(
        if _rest.has(other) { none } else { @best_thrills.get(other) },
        stored.best_thrills.get(other),
      )
    }

    best_thrills[id] = max(best, stored.best_thrills.get(id) else best)
  }

  Savings { designs, best_thrills, histories }
}

spec fn higher(a: Int?, b: Int?) -> Int? {
  if a is some(one) and b is some(other) { max(one, other) } else if a is none { b } else { a }
}

// The savings to store, and the ids of the benches where this tab's work gives way to another's.
pub fn Backlog.merged_with(self, stored: Savings) -> (Savings, List<Text>) {
  claim every id: Text {
    result.1.has(id) == (@drafts.get(id) is some(draft) and draft.is_overtaken(stored.entry(id)))
  }

  claim every id: Text {
    result.0.entry(id)
      == if @drafts.get(id) is some(draft) and not result.1.has(id) {
        draft.entry
      } else {
        stored.entry(id)
      }
  }

  claim every id: Text {
    result.0.best_thrills.get(id) == higher(@best_thrills.get(id), stored.best_thrills.get(id))
  }

  overtaken = @drafts.keys().filter(id => @drafts[id].is_overtaken(stored.entry(id)))
  var kept = self
  kept.drafts.retain((id, draft) => not draft.is_overtaken(stored.entry(id)))
  (kept.laid_on(stored), overtaken)
}

// A tab had `own` when it failed to save over `before`, and now finds that `stored` is there.
pub proof fn late_save_loses_nothing(before: Savings, own: Savings, stored: Savings, id: Text) {
  spec has_built = own.histories.has(id) and own.entry(id) != before.entry(id)
  spec has_other_built = stored.entry(id) != before.entry(id) and stored.entry(id) != Entry {}

  // The tab's work is kept, unless another has built on that bench, whose work is kept instead.
  claim if Backlog(before, own).merged_with(stored) returns merged {
    merged.0.entry(id) == (if has_built and not has_other_built { own } else { stored }).entry(id)
      and merged.1.has(id) == (has_built and merged.0.entry(id) != own.entry(id))
  }

  // Neither loses a best thrill.
  claim if Backlog(before, own).merged_with(stored) returns merged {
    (if stored.best_thrills.get(id) is some(best) {
      merged.0.best_thrills.get(id) is some(kept) and kept >= best
    })
      and (if own.best_thrills.get(id) is some(best) and before.best_thrills.get(id) != best {
        merged.0.best_thrills.get(id) is some(kept) and kept >= best
      })
  }
}
