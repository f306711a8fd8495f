// The bench that's open, and the design that's on its pegboard.
import router
import extra/undo { History }
import widgets/toasts

import ./benches/catalog
import ./player
import ./rules/bench { Bench, Objection }
import ./rules/design { Design }
import ./shelf

pub var bench = catalog.first
pub var design = catalog.first.start
var history = History<Design>.new()

pub live machine = @design.machine()
pub live is_changed = @design != @bench.start
pub live can_undo = @history.can_undo()
pub live can_redo = @history.can_redo()

live id_in_address = router.fragment()

task follow_address {
  restart on @id_in_address

  found = catalog.find(@id_in_address)
  if found is none {
    toasts.show("That link doesn't hold a whole machine.", kind: :error)
  }

  open(found else catalog.first)
}

live saved_design = shelf.design_for(@bench)

// Opening the bench afresh clears the history, so that Undo can't erase the other tab's work.
task follow_other_tabs {
  restart on @saved_design

  if @saved_design != @design { open(@bench) }
}

task keep_best_thrill {
  restart on player.verdict, @bench.id

  if player.verdict is some(:endless(seal)) { shelf.save_thrill(@bench, seal.thrill()) }
}

fn open(chosen: Bench) {
  player.clear()
  @bench = chosen
  @design = shelf.design_for(chosen)
  @history.clear()
  if chosen.is_showpiece and @machine is some(machine) { player.show_off(machine) }
}

// Makes a change that can be undone, unless the bench objects to it.
pub fn change(wanted: Design) {
  if wanted == @design { return }
  if @bench.objection_to(wanted) is some(objection) { return toasts.show(explain(objection)) }
  @history.record(@design)
  @design = wanted
  after_change()
}

table explain(objection: Objection) -> Str {
  :bolted_down        => "This track is bolted down. You can only put a slow piece in place of a ramp."
  :out_of_slow_pieces => "You're out of slow pieces. Tap one with its own tool to take it back."
}

pub fn start_over() { change(@bench.start) }

pub fn undo() {
  if @history.undo(edit @design) { after_change() }
}

pub fn redo() {
  if @history.redo(edit @design) { after_change() }
}

fn after_change() {
  // A run and its verdict belong to the design as it was.
  player.stop()
  shelf.save_design(@bench, @design)
}
