import ./samples { crossed_board, machine_for, run_until }

test "the words in old links keep their meanings" {
  expect decode("150/195/crash-E5/paused")
    == Bookmark { tick: 150, furthest_tick: 195, verdict: "crash-E5", is_moving: false }
  expect decode("0/1000/undecided/playing")
    == Bookmark { tick: 0, furthest_tick: 1000, verdict: "undecided", is_moving: true }
  for (beat, tick_limit, words) in [
    (2, 28, "undecided"), (2, 29, "crash-B3"), (3, 999, "endless-166"),
  ] {
    run = run_until(machine_for(crossed_board(:ramp), beat: beat), tick_limit)
    expect words_for(run.verdict) == words
  }
}

test "a moment that's cut short anywhere is refused" {
  text = "700/750/endless-333/playing"
  for size in 0..text.size { expect decode(text[..size]) is none }
}

test "a tick that the slider couldn't have shown is refused" {
  for ticks in [
    "-1/5",
    "6/5",
    "0/1001",
    "1.5/5",
    "/5",
    "-9223372036854775808/5",
    "5/" + "9".repeat(30),
  ] {
    expect decode("{ticks}/undecided/paused") is none
  }
}

test "no text makes the reader panic" (text: Text, tick: Int, furthest_tick: Int) {
  _ = decode(text)
  _ = decode("{tick}/{furthest_tick}/{text}/paused")
}
