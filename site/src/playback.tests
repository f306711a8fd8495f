import ./rules/machine { Beat }
import ./rules/piece { Chute }
import ./rules/samples { crossed_board, machine_for }

type Move = step | play(ticks: u8) | skip(ticks: u8) | back(ticks: u8) | slide(share: u8)

fn stepped_to(machine: Machine, tick: Int) -> Playback {
  var playback = Playback(machine)
  while playback.tick < tick { _ = playback.step() }
  playback
}

test "it reaches 1,000 ticks back from the furthest, or to tick 0" {
  machine = machine_for(crossed_board(:ramp))
  for (furthest, earliest) in [(0, 0), (999, 0), (1000, 0), (1001, 1), (2502, 1502)] {
    var playback = stepped_to(machine, furthest)
    playback.look_at(-5)
    straight = stepped_to(machine, earliest)
    expect playback.tick == earliest and playback.frame() == straight.frame()
    expect playback.flashes() == straight.flashes()
    playback.look_at(9999)
    expect playback.tick == furthest and not playback.is_looking_back()
  }
}

test "a marble that enters a crossing one tick after another scores 10 points" {
  // The first near miss is on tick 42, and another follows every 6 ticks.
  machine = machine_for(crossed_board(:ramp))
  expect [41, 42, 642].map(tick => stepped_to(machine, tick).points()) == [0, 10, 1010]
}

test "going forward again passes the same near misses, and stops at the crash" {
  var sealed = stepped_to(machine_for(crossed_board(:ramp)), 60)
  sealed.look_at(41)
  expect sealed.step().map(cell => cell.name()) == ["B3"] and sealed.points() == 10
  expect sealed.play(24.0).size == 4 and sealed.tick == 66 and sealed.run.tick == 66

  var crashed = stepped_to(machine_for(crossed_board(:ramp), beat: 2), 29)
  crashed.look_at(25)
  expect not crashed.is_at_wreck()
  _ = crashed.play(50.0)
  expect crashed.tick == 29 and crashed.is_at_wreck()
}

test "any moves show what a straight run had, and leave its verdict and leads as that has them" (
  at_b2: Chute,
  beat: Beat,
  moves: [Move; 8],
) {
  set_time_limit(2m)
  machine = machine_for(crossed_board(at_b2), beat: beat)
  var playback = Playback(machine), furthest = 0
  var straight = Playback(machine), frames: List<Frame> = [straight.frame()]
  for move in moves {
    match move {
      :step => _ = playback.step()
      :play(ticks) => _ = playback.play(F64(ticks) / 4.0)
      :skip(ticks) => playback.skip(ticks)
      :back(ticks) => playback.look_at(playback.tick - ticks)
      :slide(share) => playback.look_at(furthest * share / 255)
    }

    furthest = max(furthest, playback.tick)
    while straight.tick < furthest {
      _ = straight.step()
      frames.push(straight.frame())
    }

    expect playback.frame() == frames[playback.tick]
    expect playback.run == straight.run and playback.stopwatch == straight.stopwatch
  }
}
