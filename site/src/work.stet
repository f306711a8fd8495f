// A bench's design, and the steps that Undo and Redo can take from it.
import json { Json }

import ./rules/bench { Bench }
import ./rules/code
import ./rules/design { Design }

const most_steps = 100

// A step is the code of a design. In both lists, the nearest one comes last.
pub data History { earlier: List<Text> = [], later: List<Text> = [] }

pub History is Json

pub data Work { design: Design, history: History }

pub type Move = change(Design) | undo | redo

// Returns none if a saved design is damaged, or if the bench wouldn't take it.
pub fn read_saved(bench: Bench, saved: Str) -> Design? {
  design = try code.decode(saved)
  if bench.objection_to(design) is none { design } else { none }
}

// Returns none for an Undo or a Redo that has no sound step to take. It doesn't go on to the step
// beyond, which would take back two changes at once.
pub fn Work.after(self, bench: Bench, move: Move) -> Work? {
  var next = self
  match move {
    :change(wanted) => {
      next.design = wanted
      forgotten = max(@history.earlier.size + 1 - most_steps, 0)
      next.history = History { earlier: @history.earlier[forgotten..] + [code.encode(@design)] }
    }
    :undo => {
      next.design = try read_saved(bench, try next.history.earlier.pop())
      next.history.later.push(code.encode(@design))
    }
    :redo => {
      next.design = try read_saved(bench, try next.history.later.pop())
      next.history.earlier.push(code.encode(@design))
    }
  }

  next
}
