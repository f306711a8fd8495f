// A run of a machine, from its first tick until it crashes or earns its seal, and on from there.
import ./grid { Cell }
import ./laws { are_all_apart, has_room_in_line, marbles_touch_only_in_a_crash }
import ./loops { a_loop_has_one_length, a_loop_never_crashes, repeats, state_at, the_loop_goes_on }
import ./machine { Crash, Machine, State }
import ./scoring { near_misses, points_per_near_miss }

// How many near misses there have been by some tick.
pub spec fn near_misses_by(machine: Machine, tick: Int) -> Int {
  decreases max(tick, 0)

  if tick <= 0 { return 0 }
  near_misses_by(machine, tick - 1)
    + near_misses(machine, state_at(machine, tick - 1), state_at(machine, tick)).size
}

// The loop that a machine has fallen into: the state at tick `from` came back `period` ticks later.
pub data Seal { from: Int, period: Int, near_misses: Int } where period > 0 and near_misses >= 0

// What an endless machine scores in 100 ticks of its loop, rounded down. A loop's own total would
// favor long loops over frightening ones.
pub fn Seal.thrill(self) -> Int {
  claim result * @period <= 100 * 10 * @near_misses < (result + 1) * @period

  @near_misses * points_per_near_miss * 100 / @period
}

pub type Verdict = undecided | crashed(Crash) | endless(Seal)

// An earlier state, which is kept to see whether it comes back.
data Landmark { tick: Int, state: State, near_misses: Int }

spec fn Landmark.is_of(self, machine: Machine) -> Bool {
  @state == state_at(machine, @tick) and @near_misses == near_misses_by(machine, @tick)
}

pub spec fn Seal.is_earned_by(self, machine: Machine) -> Bool {
  @from >= 0
    and repeats(machine, @from, @period)
    and @near_misses == near_misses_by(machine, @from + @period) - near_misses_by(machine, @from)
    and every tick in 0..=@from + @period { not state_at(machine, tick).has_crash() }
}

// Keeping every state would take too much memory, since a loop can be a million ticks long. So a
// landmark is kept whenever the run has grown by a quarter, and a loop is noticed one period after
// the first landmark that's in it.
const least_ticks_between_landmarks = 8

// How many ticks late a seal may be, for a loop that begins on some tick.
spec fn allowed_delay(tick: Int) -> Int { max(8, tick / 4) }

// Whether the state at tick `from` stays away until after tick `to`.
spec fn stays_away(machine: Machine, from: Int, to: Int) -> Bool {
  every tick in from + 1..=to { state_at(machine, tick) != state_at(machine, from) }
}

pub type Run {
  pub readonly machine: Machine,
  pub readonly state: State,
  pub readonly tick: Int,
  pub readonly near_misses: Int,
  pub readonly verdict: Verdict,
  landmarks: List<Landmark>,
}
  claim @tick >= 0 and @state == state_at(@machine, @tick)
  claim @state.marbles.size == @machine.marble_count
  claim @near_misses == near_misses_by(@machine, @tick)
  claim every mark in @landmarks { 0 <= mark.tick <= @tick and mark.is_of(@machine) }

  // A run stops at its first crash, and says where it was and which two marbles had it.
  claim every tick in 0..@tick { not state_at(@machine, tick).has_crash() }
  claim (@verdict is :crashed(_)) == @state.has_crash()
  claim if @verdict is :crashed(crash) { crash.is_in(@state) }
  claim @verdict is :crashed(_) or (are_all_apart(@state) and has_room_in_line(@state))

  // A run is called endless only after it has seen its complete state repeat.
  claim if @verdict is :endless(seal) {
    seal.is_earned_by(@machine) and seal.from + seal.period <= @tick
  }

  // A seal's loop is one time round, and not several.
  claim if @verdict is :endless(seal) {
    stays_away(@machine, seal.from, seal.from + seal.period - 1)
  }

  // Until there's a verdict, no landmark has come back, and one soon follows every tick.
  claim if @verdict is :undecided {
    every mark in @landmarks { stays_away(@machine, mark.tick, @tick) }
  }

  claim if @verdict is :undecided {
    every tick in 0..=@tick {
      @tick < tick + allowed_delay(tick)
        or any mark in @landmarks { tick <= mark.tick <= tick + allowed_delay(tick) }
    }
  }

pub fn Run.new(take machine: Machine) -> Run {
  claim result.machine == machine and result.tick == 0 and result.verdict == :undecided

  state = machine.start()
  Run { machine, state, tick: 0, near_misses: 0, verdict: :undecided, landmarks: [] }
}

// Runs one tick, unless there has been a crash, and returns the crossings that had a near miss.
pub fn Run.advance(edit self) -> List<Cell> {
  claim @machine == old @machine
  claim @tick == old @tick + if old @verdict is :crashed(_) { 0 } else { 1 }
  claim if @tick > old @tick { result == near_misses(@machine, old @state, @state) }

  // A verdict is final. So a machine that has earned its seal never goes on to crash.
  claim old @verdict == :undecided or @verdict == old @verdict

  if @verdict is :crashed(_) { return [] }
  proof marbles_touch_only_in_a_crash(@machine, @state)
  proof if @verdict is :endless(seal) { a_seal_lasts_forever(@machine, seal, @tick + 1) }
  next = @machine.next(@state)
  cells = near_misses(@machine, @state, next)
  now = Landmark { tick: @tick + 1, state: next, near_misses: @near_misses + cells.size }
  if next.crash() is some(crash) {
    @verdict = :crashed(crash)
  } else if @verdict is :undecided and find_repeat(@landmarks, now) is some(seal) {
    @verdict = :endless(seal)
  }

  if @verdict is :undecided and is_landmark_due(@landmarks, now.tick) { @landmarks.push(now) }
  @state = now.state
  @tick = now.tick
  @near_misses = now.near_misses
  cells
}

fn find_repeat(landmarks: [Landmark], now: Landmark) -> Seal? {
  mark = try landmarks.first_where(mark => mark.state == now.state)
  Seal {
    from: mark.tick,
    period: now.tick - mark.tick,
    near_misses: now.near_misses - mark.near_misses,
  }
}

fn is_landmark_due(landmarks: [Landmark], tick: Int) -> Bool {
  latest = landmarks.last()?.tick else 0
  tick - latest >= max(least_ticks_between_landmarks, latest / 4)
}

// Every repeat is noticed. If the state at tick `from` comes back `period` ticks later, with no
// crash before then, a run has its seal soon after.
pub proof fn a_repeat_earns_a_seal(run: Run, from: Int, period: Int) {
  require from >= 0 and period > 0 and repeats(run.machine, from, period)
  require every tick in 0..=from + period { not state_at(run.machine, tick).has_crash() }
  claim run.verdict is not :crashed(_)
  claim run.tick < from + period + allowed_delay(from) or run.verdict is :endless(_)

  a_loop_never_crashes(run.machine, from, period, run.tick)
  prove every mark in run.landmarks {
    if mark.tick >= from { repeats(run.machine, mark.tick, period) }
  } by {
    the_loop_goes_on(run.machine, from, period, mark.tick)
  }
}

// No loop of the machine is shorter than the one on its seal, wherever it's measured from.
pub proof fn a_seal_gives_the_shortest_loop(run: Run, seal: Seal, from: Int, period: Int) {
  require run.verdict is :endless(given) and given == seal
  require from >= 0 and period > 0 and repeats(run.machine, from, period)
  claim seal.period <= period

  a_loop_has_one_length(run.machine, seal.from, seal.period, from, period)
}

// A machine that has earned a seal has no crash at any tick, however late.
pub proof fn a_seal_lasts_forever(machine: Machine, seal: Seal, tick: Int) {
  require seal.is_earned_by(machine) and tick >= 0
  claim not state_at(machine, tick).has_crash()

  a_loop_never_crashes(machine, seal.from, seal.period, tick)
}
