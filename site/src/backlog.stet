// Work that the browser had no room to save, and how it's merged with what's stored by then.
import ./savings { Entry, Savings }

// A bench's unsaved entry, and the one that was stored when that work began.
data Draft { began_on: Entry, entry: Entry }

// Whether another tab has saved work there since. An entry that has been wiped is nobody's work.
fn Draft.is_overtaken(self, stored: Entry) -> Bool {
  stored != @began_on and stored != @entry and stored != Entry {}
}

// What a tab has done that the browser had no room to save. The maps go by a bench's id.
pub type Backlog { drafts: Map<Text, Draft>, best_thrills: Map<Text, Int> }

// Finds what `own` has that `stored` hasn't. Every bench that has been built on has a history.
pub fn Backlog.new(stored: Savings, own: Savings) -> Backlog {
  claim every id: Text {
    result.drafts.get(id)
      == if own.histories.has(id) and own.entry(id) != stored.entry(id) {
        Draft { began_on: stored.entry(id), entry: own.entry(id) }
      } else {
        none
      }
  }

  claim every id, best in own.best_thrills {
    stored.best_thrills.get(id) == best or result.best_thrills.get(id) == best
  }

  var drafts = Map<Text, Draft>()
  for id, _ in own.histories {
    draft = Draft { began_on: stored.entry(id), entry: own.entry(id) }
    if draft.entry != draft.began_on { drafts[id] = draft }
  }

  var best_thrills = own.best_thrills
  best_thrills.retain((id, best) => stored.best_thrills.get(id) != best)
  Backlog { drafts, best_thrills }
}

// The savings as this tab sees them.
pub fn Backlog.laid_on(self, stored: Savings) -> Savings {
  claim every id: Text {
    result.entry(id) == (@drafts.get(id)?.entry else stored.entry(id))
  }

  claim every id: Text {
    result.best_thrills.get(id) == higher(@best_thrills.get(id), stored.best_thrills.get(id))
  }

  var designs = stored.designs, histories = stored.histories
  for id, draft in @drafts {
    invariant every other: Text {
      if @drafts.get(other) is some(done) and not _rest.has(other) {
        designs.get(other) == done.entry.design and histories.get(other) == done.entry.history
      } else {
        designs.get(other) == stored.designs.get(other)
          and histories.get(other) == stored.histories.get(other)
      }
    }

    if draft.entry.design is some(design) {
      designs[id] = design
    } else {
      _ = designs.swap_remove(id)
    }

    histories[id] = draft.entry.history
  }

  var best_thrills = stored.best_thrills
  for id, best in @best_thrills {
    invariant every other: Text {
      best_thrills.get(other) == higher(
        if _rest.has(other) { none } else { @best_thrills.get(other) },
        stored.best_thrills.get(other),
      )
    }

    best_thrills[id] = max(best, stored.best_thrills.get(id) else best)
  }

  Savings.of(designs, best_thrills, histories)
}

spec fn higher(a: Int?, b: Int?) -> Int? {
  if a is some(one) and b is some(other) { max(one, other) } else if a is none { b } else { a }
}

// The savings to store, and the ids of the benches where this tab's work gives way to another's.
pub data Merge { savings: Savings, overtaken: List<Text> }

pub fn Backlog.merged_with(self, stored: Savings) -> Merge {
  claim every id: Text {
    result.overtaken.has(id)
      == (@drafts.get(id) is some(draft) and draft.is_overtaken(stored.entry(id)))
  }

  claim every id: Text {
    result.savings.entry(id)
      == if @drafts.get(id) is some(draft) and not result.overtaken.has(id) {
        draft.entry
      } else {
        stored.entry(id)
      }
  }

  claim every id: Text {
    result.savings.best_thrills.get(id)
      == higher(@best_thrills.get(id), stored.best_thrills.get(id))
  }

  overtaken = @drafts.keys().filter(id => @drafts[id].is_overtaken(stored.entry(id)))
  var kept = self
  kept.drafts.retain((id, draft) => not draft.is_overtaken(stored.entry(id)))
  Merge { savings: kept.laid_on(stored), overtaken }
}

// A tab had `own` when it failed to save over `before`, and now finds that `stored` is there.
pub proof fn late_save_loses_nothing(before: Savings, own: Savings, stored: Savings, id: Text) {
  spec has_built = own.histories.has(id) and own.entry(id) != before.entry(id)
  spec has_other_built = stored.entry(id) != before.entry(id) and stored.entry(id) != Entry {}

  // The tab's work is kept, unless another has built on that bench, whose work is kept instead.
  claim if Backlog(before, own).merged_with(stored) returns merged {
    merged.savings.entry(id)
        == (if has_built and not has_other_built { own } else { stored }).entry(id)
      and merged.overtaken.has(id) == (has_built and merged.savings.entry(id) != own.entry(id))
  }

  // Neither loses a best thrill.
  claim if Backlog(before, own).merged_with(stored) returns merged {
    (if stored.best_thrills.get(id) is some(best) {
      merged.savings.best_thrills.get(id) is some(kept) and kept >= best
    })
      and (if own.best_thrills.get(id) is some(best) and before.best_thrills.get(id) != best {
        merged.savings.best_thrills.get(id) is some(kept) and kept >= best
      })
  }
}
