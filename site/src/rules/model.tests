// A slow, plain model of a run, to check the real one against. It keeps real queues of marbles
// where the real one gives each marble a spot, and it remembers every state that it has been in.
import ./board { Board }
import ./grid { Cell, Direction }
import ./piece { Piece }

data Roller { marble: Int, column: Int, row: Int, heading: Direction, ticks_left: Int }

data World {
  // Each marble in the tray, front first, with the ticks that it still has to roll.
  tray: List<(Int, Int)>,
  screw: List<Int?>,
  rollers: List<Roller>,
  ticks_to_turn: Int,
  tipped: List<Bool>,
}

pub type Ending = crash(tick: Int) | repeat(from: Int, period: Int) | unknown

// `totals` has the number of near misses that there have been by each tick.
pub data Story { ending: Ending, totals: List<Int> }

fn World.new(beat: Int, marble_count: Int) -> World {
  World {
    tray: List.filled_by(marble_count, marble => (marble, 0)),
    screw: List.filled(10, none),
    rollers: [],
    ticks_to_turn: beat,
    tipped: List.filled(160, false),
  }
}

fn World.has_crash(self) -> Bool {
  Set.of(@rollers.map(it => (it.column, it.row))).size < @rollers.size
}

pub fn tell(board: Board, beat: Int, marble_count: Int, tick_limit: Int) -> Story {
  var world = World(beat, marble_count)
  var seen = Map<World, Int>(), totals: List<Int> = [0]
  for tick in 1..=tick_limit {
    seen[world] = tick - 1
    before = copy world.rollers
    step(edit world, board, beat)
    if world.has_crash() {
      return Story { ending: :crash(tick), totals: totals + [totals[tick - 1]] }
    }

    totals.push(totals[tick - 1] + count_near_misses(board, before, world.rollers))
    if seen.get(world) is some(from) { return Story { ending: :repeat(from, tick - from), totals } }
  }

  Story { ending: :unknown, totals }
}

// A marble coming onto a piece. `last_tick` is its last one there, unless a crash comes first.
pub data Entry { marble: Int, cell: Text, side: Text, tick: Int, last_tick: Int }

// Every entry in order, until there's a crash or the ticks run out.
pub fn entries(board: Board, beat: Int, marble_count: Int, tick_limit: Int) -> List<Entry> {
  var world = World(beat, marble_count), found = List<Entry>()
  for tick in 1..=tick_limit {
    before = copy world.rollers
    step(edit world, board, beat)
    for it in world.rollers {
      was = before.first_where(other => other.marble == it.marble)
      (column, row) = was.map(other => (other.column, other.row)) else (-1, 0)
      if (column, row) == (it.column, it.row) { continue }
      found.push(Entry {
        marble: it.marble,
        cell: Cell { column: it.column, row: it.row }.name(),
        side: if row < it.row { "above" } else if column < it.column { "left" } else { "right" },
        tick,
        last_tick: tick + it.ticks_left - 1,
      })
    }

    if world.has_crash() { break }
  }

  found
}

// Each cell and side that has a lead, with that lead.
pub fn leads(all: [Entry]) -> List<(Text, Text, Int)> {
  var least = Map<(Text, Text), Int>()
  for one in all {
    next = all.first_where(
      it => it.tick >= one.tick and it.cell == one.cell and it.side != one.side
    ) else continue
    ticks = if next.tick <= one.last_tick { 0 } else { next.tick - one.last_tick }
    least[(one.cell, one.side)] = min(ticks, least.get((one.cell, one.side)) else ticks)
  }

  least.map((place, ticks) => (place.0, place.1, ticks))
}

fn step(edit world: World, board: Board, beat: Int) {
  world.ticks_to_turn -= 1
  if world.ticks_to_turn == 0 {
    world.ticks_to_turn = beat
    is_waiting = world.tray.first() is some((_, 0))
    world.screw.insert(0, if is_waiting { world.tray.remove(0).0 } else { none })
    if world.screw.remove(10) is some(marble) {
      world.rollers.push(Roller { marble, column: -1, row: 0, heading: :right, ticks_left: 1 })
    }
  }

  for edit waiting in world.tray { waiting.1 = max(waiting.1 - 1, 0) }
  for edit roller in world.rollers { roll(edit roller, board, edit world.tipped) }
  for roller in world.rollers {
    if roller.row == 10 { world.tray.push((roller.marble, 14)) }
  }

  world.rollers.retain(roller => roller.row < 10)
  world.rollers.sort_by(roller => roller.marble)
}

fn roll(edit roller: Roller, board: Board, edit tipped: List<Bool>) {
  roller.ticks_left -= 1
  if roller.ticks_left > 0 { return }
  match piece_under(roller, board) {
    some(:chute(_, exit)) => roller.heading = exit
    some(:rocker(fork)) => {
      index = roller.row * 16 + roller.column
      roller.heading = if tipped[index] { fork.second } else { fork.first }
      tipped[index] = not tipped[index]
    }
    else => {}
  }

  match roller.heading {
    :left => roller.column -= 1
    :right => roller.column += 1
    :down => roller.row += 1
  }

  roller.ticks_left = match piece_under(roller, board) {
    some(:chute(:zigzag, _)) => 2
    some(:chute(:spiral, _)) => 3
    some(:chute(:bowl, _)) => 5
    else => 1
  }
}

fn piece_under(roller: Roller, board: Board) -> Piece? {
  if roller.column < 0 or roller.row == 10 { return none }
  board.at(Cell { column: roller.column, row: roller.row })
}

fn count_near_misses(board: Board, before: [Roller], after: [Roller]) -> Int {
  after.count(come => {
    piece_under(come, board) is some(:crossing) and before.any(gone => {
      gone.column == come.column and gone.row == come.row and gone.heading != come.heading
    })
  })
}
