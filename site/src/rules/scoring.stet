// Near misses, which are the only way to score.
import ./grid { Cell }
import ./machine { Machine, Spot, State }

pub const points_per_near_miss = 10

// Whether a marble at `follower` is in a crossing, across the path that one at `leader` took.
fn is_near_miss(machine: Machine, leader: Spot, follower: Spot) -> Bool {
  claim result
    == (leader is :track(gone, _)
      and follower is :track(come, _)
      and machine.track.board.at(gone.cell) is some(:crossing)
      and come.cell == gone.cell
      and (gone.heading, come.heading) is (:down, :left | :right) | (:left | :right, :down))

  leader is :track(gone, _)
    and follower is :track(come, _)
    and gone.cell == come.cell
    and gone.heading.cuts_across(come.heading)
    and machine.track.board.at(come.cell) is some(:crossing)
}

// The crossings that a marble has entered just one tick after another went across its path. A tick
// that ends in a crash scores nothing.
pub fn near_misses(machine: Machine, before: State, after: State) -> List<Cell> {
  claim every cell in result { machine.track.board.at(cell) is some(:crossing) }
  claim every cell in result {
    any follower in after.marbles {
      follower is :track(lane, _)
        and lane.cell == cell
        and before.marbles.any(leader => is_near_miss(machine, leader, follower))
    }
  }

  claim if after.has_crash() { result.is_empty() }
  claim after.has_crash()
    or result.size == after.marbles.count(follower => {
      before.marbles.any(leader => is_near_miss(machine, leader, follower))
    })

  if after.crash() is not none { return [] }
  var cells = List<Cell>()
  for follower in after.marbles {
    cell = follower.cell() else continue
    if machine.track.board.at(cell) is not some(:crossing) { continue }
    if before.marbles.any(leader => is_near_miss(machine, leader, follower)) { cells.push(cell) }
  }

  cells
}
