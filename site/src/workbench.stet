// The bench that's open, and the design that's on its pegboard.
import router
import widgets/toasts

import ./benches/catalog
import ./player
import ./rules/bench { Bench, Objection }
import ./rules/design { Design }
import ./search
import ./shelf
import ./work { Move, Work }

pub live bench = player.stage.bench
pub live design = player.stage.design
pub live machine = @design.machine()
pub live is_changed = @design != @bench.start
pub live can_undo = @saved.after(@bench, :undo) is not none
pub live can_redo = @saved.after(@bench, :redo) is not none

live id_in_address = router.fragment()
live bench_in_address = catalog.find(@id_in_address) else catalog.first

live moment_in_address: Text? = if @bench_in_address.is_shared {
  @id_in_address.cut('/').1
} else {
  none
}

var opened_id: Text? = none

// A bench can have several addresses, and going from one to another doesn't open it afresh, unless
// it was still waiting for a moment.
task follow_address {
  restart on @bench_in_address.id, @moment_in_address

  is_opening = @opened_id != @bench_in_address.id or search.is_under_way
  @opened_id = @bench_in_address.id
  if is_opening { open(@bench_in_address) }
  match @moment_in_address {
    none => {}
    some(_) if @is_changed =>
      warn("You've changed this machine, so the link's moment can't be shown.")
    some(moment) => match await player.go_to(moment) {
      :no_such_moment => warn("That link's machine is whole, but its moment can't be shown.")

      // A head start would replace the moment, or undo whatever gave it up.
      :shown | :given_up => return
    }
  }

  if is_opening { player.show_off() }
}

fn warn(message: Str) { toasts.show(message, kind: :warning) }

task report_broken_link {
  restart on @id_in_address

  if catalog.find(@id_in_address) is none {
    toasts.show("That link doesn't hold a whole machine.", kind: :error)
  }
}

live saved = shelf.work_on(@bench)

task follow_other_tabs {
  restart on @saved.design

  if @saved.design == @design { return }
  open(@bench)
  player.show_off()
}

task keep_best_thrill {
  restart on player.seal, @bench.id

  if player.seal is not none { shelf.save_thrill(player.stage) }
}

fn open(chosen: Bench) { player.open(chosen, shelf.work_on(chosen).design) }

// Makes a change that can be undone, unless the bench objects to it.
pub fn change(wanted: Design) {
  if wanted != @design { make(:change(wanted)) }
}

pub fn start_over() { change(@bench.start) }
pub fn undo() { make(:undo) }
pub fn redo() { make(:redo) }

// A move is made on the shelf first, since that's where tabs share a bench's steps.
fn make(move: Move) {
  match shelf.make(@bench, Work { design: @design, history: @saved.history }, move) {
    :made => _ = player.change(@saved.design)
    :no_step => {}
    :refused(objection) => toasts.show(explain(objection))

    // This tab has heard of that change now, so `follow_other_tabs` will open it.
    :missed_a_change =>
      toasts.show("Another tab had changed this machine, so your last change wasn't made.")
  }
}

table explain(objection: Objection) -> Str {
  :bolted_down        => "This track is bolted down. You can only put a slow piece in place of a ramp."
  :out_of_slow_pieces => "You're out of slow pieces. Tap one with its own tool to take it back."
}
