// Times the marbles through each crossing, to tell a builder how close they've come.
import ./grid { Cell, Direction }
import ./run { Run }

// The fewest ticks that have separated two marbles on a crossing's two paths. It's 1 for a near
// miss, and 0 for a crash.
pub data Gap { cell: Cell, ticks: Int }

data Passage { heading: Direction, tick: Int }

pub type Stopwatch { latest: Map<Cell, Passage> = Map(), closest: Map<Cell, Int> = Map() }

pub fn Stopwatch.new() -> Stopwatch { Stopwatch {} }

// Call this after each of the run's ticks.
pub fn Stopwatch.observe(edit self, run: Run) {
  for spot in run.state.marbles {
    if spot is :track(lane, _) and run.machine.piece_at(lane.cell) is :crossing {
      @note(lane.cell, Passage { heading: lane.heading, tick: run.tick })
    }
  }
}

fn Stopwatch.note(edit self, cell: Cell, passage: Passage) {
  if @latest.get(cell) is some(earlier) and earlier.heading.cuts_across(passage.heading) {
    gap = passage.tick - earlier.tick
    @closest[cell] = min(gap, @closest.get(cell) else gap)
  }

  @latest[cell] = passage
}

// A crossing has no gap until marbles have taken both of its paths.
pub fn Stopwatch.gaps(self) -> List<Gap> { @closest.map((cell, ticks) => Gap { cell, ticks }) }
