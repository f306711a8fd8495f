// Times the marbles through each crossing and join, to tell a builder how close they've come, and
// which stream came first.
import ./grid { Cell, cell_count }
import ./junction { Side, junctions, side_for }
import ./machine { Machine }
import ./run { Run }

// The fewest ticks from a marble's last tick on a piece, having come from `side`, to the next entry
// from another side. At a crossing it's 1 for a near miss, and anywhere it's 0 for a crash.
pub data Lead { cell: Cell, side: Side, ticks: Int }

// `last_tick` is when the latest marble from this side was last on the piece, or will be.
data Timer { cell: Cell, side: Side, last_tick: Int? = none, lead: Int? = none }

// Each cell in reading order has a timer for each of its sides, or none if it isn't a junction.
pub type Stopwatch { timers: List<List<Timer>> }

pub fn Stopwatch.new(machine: Machine) -> Stopwatch {
  var timers = List.filled(cell_count, List<Timer>())
  for junction in junctions(machine.track.board) {
    timers[junction.cell.index()] = junction.sides.map(side => Timer { cell: junction.cell, side })
  }

  Stopwatch { timers }
}

// Call this after each of the run's ticks.
pub fn Stopwatch.observe(edit self, run: Run) {
  for spot in run.state.marbles {
    if spot is :track(lane, 0) and not @timers[lane.cell.index()].is_empty() {
      last_tick = run.tick + run.machine.piece_at(lane.cell).ticks() - 1
      note_entry(edit @timers[lane.cell.index()], side_for(lane.heading), run.tick, last_tick)
    }
  }
}

fn note_entry(edit timers: List<Timer>, side: Side, tick: Int, last_tick: Int) {
  // Marbles that would leave a piece together have entered it together.
  is_tie = timers.any(timer => timer.side != side and timer.last_tick == last_tick)
  for edit timer in timers {
    if timer.side == side {
      timer.last_tick = last_tick
      if is_tie { timer.lead = 0 }
    } else if timer.last_tick is some(earlier) {
      lead = max(tick - earlier, 0)
      timer.lead = min(lead, timer.lead else lead)
    }
  }
}

// A side has no lead until a marble from it has been followed by one from another side.
pub fn Stopwatch.leads(self) -> List<Lead> {
  @timers.flat_map(timers => {
    timers.filter_map(timer => Lead { cell: timer.cell, side: timer.side, ticks: try timer.lead })
  })
}
