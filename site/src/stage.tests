import ./rules/bookmark
import ./rules/machine { Beat }
import ./rules/piece { Chute }
import ./rules/samples { crossed_board, machine_for }

fn stage_for(at_b2: Chute, beat: Beat) -> Stage {
  Stage(Bench { id: "", title: "", blurb: "", start: Design { board: crossed_board(at_b2), beat } })
}

fn search_for(mark: Bookmark, design: Design) -> Playback {
  var found = Playback(machine_for(design.board, beat: design.beat))
  while mark.is_ahead_of(found.run) { found.approach(mark, 97) }
  found
}

test "any moment that's shared is found again, with the same run, leads and tape" (
  at_b2: Chute,
  beat: Beat,
  skipped: u8,
  played: u8,
  back: u8,
) {
  set_time_limit(2m)
  var mine = stage_for(at_b2, beat), theirs = stage_for(at_b2, beat)
  expect mine.start()
  mine.skip(skipped)
  _ = mine.play(F64(played) * 5.0)
  mine.look_at((mine.playback?.tick else 0) - Int(back) * 4)
  shown = mine.playback else panic("there's no run")
  mark = bookmark.decode(bookmark.encode(shown.bookmark(false))) else panic("the link is damaged")
  expect theirs.show(search_for(mark, theirs.design), mark) and theirs == mine
}

test "a moment that the run doesn't have isn't shown, and a wrong verdict ends the search" {
  // With a beat of 2 this crashes on tick 29, and with 3 it's sealed on tick 185.
  for (beat, text, last_tick) in [
    (Beat(2), "29/29/endless-166", 29),
    (2, "29/29/crash-A4", 29),
    (2, "29/29/undecided", 29),
    (2, "28/28/crash-B3", 28),
    (2, "29/30/crash-B3", 29),
    (3, "184/184/endless-166", 184),
    (3, "185/185/undecided", 185),
    (3, "999999999999/999999999999/endless-167", 185),
  ] {
    var stage = stage_for(:ramp, beat)
    mark = bookmark.decode("{text}/paused") else panic("the link is damaged")
    found = search_for(mark, stage.design)
    expect found.run.tick == last_tick
    expect not stage.show(found, mark) and stage.playback is none
  }
}

test "another machine's run isn't shown, even with the right moment" {
  var stage = stage_for(:ramp, 3)
  mark = Bookmark { tick: 5, furthest_tick: 5, verdict: "undecided", is_moving: false }
  expect not stage.show(search_for(mark, stage_for(:zigzag, 3).design), mark)
  expect stage.show(search_for(mark, stage.design), mark)
}
