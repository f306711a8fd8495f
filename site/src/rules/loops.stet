// A machine's states, tick after tick, and what follows once one of them comes back.
import ./machine { Machine, State }

// The state after some number of ticks, worked out from the start. The claims are stated by this.
pub spec fn state_at(machine: Machine, tick: Int) -> State {
  claim machine.holds(result)
  decreases max(tick, 0)

  if tick <= 0 { machine.start() } else { machine.next(state_at(machine, tick - 1)) }
}

// Whether the state at tick `from` comes back `period` ticks later.
pub spec fn repeats(machine: Machine, from: Int, period: Int) -> Bool {
  state_at(machine, from + period) == state_at(machine, from)
}

// Once a state has come back, so does every state after it.
pub proof fn the_loop_goes_on(machine: Machine, from: Int, period: Int, tick: Int) {
  require 0 <= from <= tick and period > 0 and repeats(machine, from, period)
  claim repeats(machine, tick, period)
  decreases tick - from

  if tick > from { the_loop_goes_on(machine, from, period, tick - 1) }
}

// A machine that gets once round its loop has no crash at any tick, however late.
pub proof fn a_loop_never_crashes(machine: Machine, from: Int, period: Int, tick: Int) {
  require from >= 0 and period > 0 and repeats(machine, from, period) and tick >= 0
  require every early in 0..=from + period { not state_at(machine, early).has_crash() }
  claim not state_at(machine, tick).has_crash()
  decreases tick

  if tick > from + period {
    the_loop_goes_on(machine, from, period, tick - period)
    a_loop_never_crashes(machine, from, period, tick - period)
  }
}

// If a state comes back at all, it comes back after any period that another state does.
pub proof fn a_loop_has_one_length(
  machine: Machine,
  from: Int,
  period: Int,
  other_from: Int,
  other_period: Int,
) {
  require from >= 0 and period > 0 and repeats(machine, from, period)
  require other_from >= 0 and other_period > 0 and repeats(machine, other_from, other_period)
  claim repeats(machine, from, other_period)
  decreases max(other_from - from, 0)

  if from >= other_from {
    // This state is in the other loop already.
    the_loop_goes_on(machine, other_from, other_period, from)
  } else {
    // The same state comes again one period later, which is nearer to the other loop's start.
    the_loop_goes_on(machine, from, period, from + period)
    the_loop_goes_on(machine, from, period, from + other_period)
    a_loop_has_one_length(machine, from + period, period, other_from, other_period)
  }
}
