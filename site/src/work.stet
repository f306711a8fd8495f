// A bench's design, and the steps that Undo and Redo can take from it.
import json { Json }

import ./rules/bench { Bench }
import ./rules/code
import ./rules/design { Design }

const most_steps = 100

// A step is the code of a design. In both lists, the nearest one comes last.
pub data History { earlier: List<Text> = [], later: List<Text> = [] }

pub History is Json

pub data Work { design: Design, history: History }

pub type Move = change(Design) | undo | redo

// Returns none if a saved design is damaged, or if the bench wouldn't take it.
pub fn read_saved(bench: Bench, saved: Str) -> Design? {
  design = try code.decode(saved)
  if bench.objection_to(design) is none { design } else { none }
}

// Returns none for an Undo or a Redo that has no sound step to take. It doesn't go on to the step
// beyond, which would take back two changes at once.
pub fn Work.after(self, bench: Bench, move: Move) -> Work? {
  var next = self
  match move {
    :change(wanted) => {
      next.design = wanted
      forgotten = max(@history.earlier.size + 1 - most_steps, 0)
      next.history = History { earlier: @history.earlier[forgotten..] + [code.encode(@design)] }
    }
    :undo => {
      next.design = try read_saved(bench, try next.history.earlier.pop())
      next.history.later.push(code.encode(@design))
    }
    :redo => {
      next.design = try read_saved(bench, try next.history.later.pop())
      next.history.earlier.push(code.encode(@design))
    }
  }

  next
}

// No change loses a machine. Undo brings it back, with the 99 steps before it.
pub proof fn change_can_be_undone(work: Work, bench: Bench, wanted: Design) {
  require bench.objection_to(work.design) is none

  spec steps = work.history.earlier
  claim work.after(bench, :change(wanted)) is some(changed)
    and changed.design == wanted
    and changed.after(bench, :redo) is none
    and changed.after(bench, :undo) is some(undone)
    and undone.design == work.design
    and undone.history.earlier == steps[max(steps.size - 99, 0)..]
}

pub proof fn undo_and_redo_cancel(work: Work, bench: Bench) {
  require bench.objection_to(work.design) is none
  claim if work.after(bench, :undo) is some(undone) {
    undone.after(bench, :redo) is some(back)
      and back.design == work.design
      and back.history.later == work.history.later
  }

  claim if work.after(bench, :redo) is some(redone) {
    redone.after(bench, :undo) is some(back)
      and back.design == work.design
      and back.history.earlier == work.history.earlier
  }
}
