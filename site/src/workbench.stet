// The bench that's open, and the design that's on its pegboard.
import router
import extra/undo { History }
import widgets/toasts

import ./benches/catalog
import ./player
import ./rules/bench { Bench }
import ./rules/design { Design }

pub var bench = catalog.first
pub var design = catalog.first.start
var history = History<Design>.new()

pub live machine = @design.machine()
pub live is_changed = @design != @bench.start
pub live can_undo = @history.can_undo()
pub live can_redo = @history.can_redo()

live id_in_address = router.fragment()

task follow_address {
  restart on @id_in_address

  found = catalog.find(@id_in_address)
  if found is none {
    toasts.show("That link doesn't hold a whole machine.", kind: :error)
  }

  open(found else catalog.first)
}

fn open(chosen: Bench) {
  player.clear()
  @bench = chosen
  @design = chosen.start
  @history.clear()
  if chosen.is_showpiece and @machine is some(machine) { player.show_off(machine) }
}

// Makes a change that can be undone.
pub fn change(wanted: Design) {
  if wanted == @design { return }
  @history.record(@design)
  @design = wanted
  after_change()
}

pub fn start_over() { change(@bench.start) }

pub fn undo() {
  if @history.undo(edit @design) { after_change() }
}

pub fn redo() {
  if @history.redo(edit @design) { after_change() }
}

// A run and its verdict belong to the design as it was.
fn after_change() { player.stop() }
