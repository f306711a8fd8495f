// The bench that's open, and the design that's on its pegboard.
import router
import widgets/toasts

import ./benches/catalog
import ./player
import ./rules/bench { Bench }

pub var bench = catalog.first
pub var design = catalog.first.start

pub live machine = @design.machine()

live id_in_address = router.fragment()

task follow_address {
  restart on @id_in_address

  found = catalog.find(@id_in_address)
  if found is none {
    toasts.show("That link doesn't hold a whole machine.", kind: :error)
  }

  open(found else catalog.first)
}

fn open(chosen: Bench) {
  player.clear()
  @bench = chosen
  @design = chosen.start
  if chosen.is_showpiece and @machine is some(machine) { player.show_off(machine) }
}
