import ../building/stroke { Stroke }
import ../building/tool { Tool }
import ../rules/bench { Objection }
import ../rules/samples { cell, run_until }

fn is_met(bench: Bench, design: Design) -> Bool {
  machine = design.machine() else return false
  :endless(seal) = run_until(machine, 99_999).verdict else return false
  bench.objection_to(design) is none and bench.goal is some(goal) and seal.thrill() >= goal
}

// The design after some drags, each through the cells that it names, and then some taps.
fn built(start: Design, drags: [Str], taps: [(Tool, Str)]) -> Design {
  var design = start
  for drag in drags {
    cells = drag.words().list().map(name => cell(name))
    var stroke = Stroke(cells[0])
    for place in cells[1..] { stroke.reach(place) }
    design.board = stroke.laid_on(design.board)
  }

  for (tool, name) in taps { design.board = tool.used_on(design.board, cell(name)) }
  design
}

fn can_meet(bench: Bench, drags: [Str], taps: [(Tool, Str)]) -> Bool {
  is_met(bench, built(bench.start, drags, taps))
}

test "no challenge is met before it's touched" {
  for bench in all {
    expect not is_met(bench, bench.start) and bench.objection_to(bench.start) is none
  }
}

test "every challenge can be met with the page's own tools" {
  expect can_meet(close_the_loop, ["H3 D3 D7"], [])
  expect can_meet(one_tick_apart, [], [(:zigzag, "G3")])
  expect can_meet(cross_your_own_path, ["H2 J2 J7 G7 G10 H10"], [])
  expect can_meet(plait, [], [(:spiral, "G1")])
  expect can_meet(three_streams, [], [(:bowl, "M3"), (:zigzag, "G5"), (:zigzag, "J8")])
  expect can_meet(loom_unwound, [], [(:bowl, "B3"), (:bowl, "H7"), (:bowl, "H9")])
  expect can_meet(
    double_time,
    [],
    [(:zigzag, "L3"), (:spiral, "F4"), (:zigzag, "E8"), (:zigzag, "J9")],
  )
  plaited = built(
    Design { ..free_hand.start, beat: 2 },
    ["A1 B1 B4 C4 C6 B6 B8 C8 C10 P10", "B1 D1 D3 A3 A5 D5 D7 A7 A9 D9 D10"],
    [(:zigzag, "D3")],
  )

  expect is_met(free_hand, plaited)
}

test "a bolted bench takes only a few slow pieces, in place of its ramps" {
  start = plait.start
  two = built(start, [], [(:bowl, "A1"), (:zigzag, "B1")])
  expect plait.objection_to(two) is none
  expect plait.objection_to(built(two, [], [(:spiral, "C1")])) == Objection.out_of_slow_pieces
  for changed in [
    built(start, [], [(:spiral, "F3")]),
    built(start, [], [(:spiral, "P1")]),
    built(start, [], [(:ramp, "B1")]),
    Design { ..start, beat: 2 },
    Design { ..start, marble_count: 12 },
  ] {
    expect plait.objection_to(changed) == Objection.bolted_down
  }
}
