// The bench that's open, and the design that's on its pegboard.
import router
import extra/undo { History }
import widgets/toasts

import ./benches/catalog
import ./player
import ./rules/bench { Bench, Objection }
import ./rules/design { Design }
import ./shelf

var history = History<Design>.new()

pub live bench = player.stage.bench
pub live design = player.stage.design
pub live machine = @design.machine()
pub live is_changed = @design != @bench.start
pub live can_undo = @history.can_undo()
pub live can_redo = @history.can_redo()

live id_in_address = router.fragment()
live bench_in_address = catalog.find(@id_in_address) else catalog.first

// A bench can have several addresses, and going from one to another doesn't open it afresh.
task follow_address {
  restart on @bench_in_address.id

  open(@bench_in_address)
}

task report_broken_link {
  restart on @id_in_address

  if catalog.find(@id_in_address) is none {
    toasts.show("That link doesn't hold a whole machine.", kind: :error)
  }
}

live saved_design = shelf.design_for(@bench)

// Opening the bench afresh clears the history, so that Undo can't erase the other tab's work.
task follow_other_tabs {
  restart on @saved_design

  if @saved_design != @design { open(@bench) }
}

task keep_best_thrill {
  restart on player.seal, @bench.id

  if player.seal is not none { shelf.save_thrill(player.stage) }
}

fn open(chosen: Bench) {
  player.open(chosen, shelf.design_for(chosen))
  @history.clear()
}

// Makes a change that can be undone, unless the bench objects to it.
pub fn change(wanted: Design) {
  before = @design
  if wanted != before and put_on_board(wanted) { @history.record(before) }
}

pub fn start_over() { change(@bench.start) }

pub fn undo() {
  var earlier = copy @design
  if @history.undo(edit earlier) { _ = put_on_board(earlier) }
}

pub fn redo() {
  var later = copy @design
  if @history.redo(edit later) { _ = put_on_board(later) }
}

// Returns false, and says why, if the bench objects.
fn put_on_board(wanted: Design) -> Bool {
  before = copy @design
  if player.change(wanted) is some(objection) {
    toasts.show(explain(objection))
    return false
  }

  shelf.save_design(player.stage, before)

  // This tab hadn't heard of another's save. It has now, so `follow_other_tabs` will open that.
  if @saved_design != @design {
    toasts.show("Another tab had changed this machine, so your last change wasn't made.")
  }

  true
}

table explain(objection: Objection) -> Str {
  :bolted_down        => "This track is bolted down. You can only put a slow piece in place of a ramp."
  :out_of_slow_pieces => "You're out of slow pieces. Tap one with its own tool to take it back."
}
