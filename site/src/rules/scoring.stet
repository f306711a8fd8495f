// Near misses, which are the only way to score.
import ./grid { Cell }
import ./machine { Machine, Spot, State }

pub const points_per_near_miss = 10

// Whether a marble at `later` is in a crossing, across the path that one at `earlier` took.
fn is_near_miss(machine: Machine, earlier: Spot, later: Spot) -> Bool {
  claim result
    == (earlier is :track(gone, _)
      and later is :track(come, _)
      and machine.track.board.at(gone.cell) is some(:crossing)
      and come.cell == gone.cell
      and (gone.heading, come.heading) is (:down, :left | :right) | (:left | :right, :down))

  earlier is :track(gone, _)
    and later is :track(come, _)
    and gone.cell == come.cell
    and gone.heading.cuts_across(come.heading)
    and machine.track.board.at(come.cell) is some(:crossing)
}

// The crossings that a marble has entered just one tick after another went across its path. A tick
// that ends in a crash scores nothing.
pub fn near_misses(machine: Machine, before: State, after: State) -> List<Cell> {
  claim every cell in result { machine.track.board.at(cell) is some(:crossing) }
  claim every cell in result {
    any later in after.marbles {
      later is :track(lane, _)
        and lane.cell == cell
        and before.marbles.any(earlier => is_near_miss(machine, earlier, later))
    }
  }

  claim if after.has_crash() { result.is_empty() }
  claim after.has_crash()
    or result.size == after.marbles.count(later => {
      before.marbles.any(earlier => is_near_miss(machine, earlier, later))
    })

  if after.crash() is not none { return [] }
  var cells = List<Cell>()
  for later in after.marbles {
    cell = later.cell() else continue
    if machine.track.board.at(cell) is not some(:crossing) { continue }
    if before.marbles.any(earlier => is_near_miss(machine, earlier, later)) { cells.push(cell) }
  }

  cells
}
