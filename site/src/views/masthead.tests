// Sharing a link, and what a friend sees there.
import test_tabs { BrowserTab, becomes_true, css, open_tab, wait }

import ../benches/catalog
import ../page_tests/helpers/pointers { readout, tap_with }
import ../page_tests/helpers/tabs { open_page }
import ../pages {
  figures, is_looking_back, share, shows_wreck, skip_to_verdict, slide_to, slider_ticks, tick,
  title, toasts, verdict, wax_seals,
}
import ../rules/code

with test_tabs

// Waits for a tab that has just followed a link to get there, with no warning.
fn arrive(friend: BrowserTab) {
  expect becomes_true(10s, () => not friend.is_visible("Skipping ahead…"))
  expect title(friend) == "A Shared Machine" and toasts(friend).is_empty()
}

test "a friend sees my crash, with its trace" {
  tab = open_page("/#one-tick-apart", frame_rate: 10)
  skip_to_verdict(tab)
  friend = open_page("/#{share(tab)}", browser: "friend")
  arrive(friend)
  expect toasts(tab) == ["A link to this moment is on your clipboard."]
  expect verdict(friend) == ["Crash!", "Two marbles met in the crossing at G5, on tick 70."]
  expect figures(friend) == ["70", "0", "0", "10", "6", "20"]
  expect friend.texts(css(".ways li"))[..2] == [
    "The leader entered A1 on tick 48 and took 22 ticks.",
    "The follower entered A1 on tick 60 and took 10 ticks.",
  ]
  expect slider_ticks(friend) == [0, 70, 70] and friend.is_disabled("Undo")
}

test "a friend looks back as I was, and then goes to another moment in the same tab" {
  set_time_limit(2m)
  tab = open_page("/#borrowed-time", frame_rate: 10)
  skip_to_verdict(tab)
  slide_to(tab, 150)
  friend = open_page("/#{share(tab)}", browser: "friend")
  arrive(friend)
  expect not shows_wreck(friend) and figures(friend) == ["150", "44", "440", "9", "18", "7"]
  expect friend.is_visible("Looking back from tick 195")
  expect verdict(friend) == ["Crash!", "Two marbles met in the crossing at E5, on tick 195."]
  friend.click("Fast")
  friend.click("Resume")
  expect becomes_true(5s, () => friend.is_visible("Run again"))
  expect shows_wreck(friend) and figures(friend) == ["195", "73", "730", "10", "19", "5"]
  expect slider_ticks(tab) == [0, 150, 195] and tab.is_visible("Resume")

  slide_to(tab, 191)
  friend.visit("/#{share(tab)}")
  arrive(friend)
  wait(500ms)
  expect figures(friend) == ["191", "72", "720", "10", "17", "7"] and friend.is_visible("Resume")
}

test "a friend sees my seal and my leads, from the same furthest tick" {
  tab = open_page("/#plait", frame_rate: 10)
  skip_to_verdict(tab)
  wait(1s)
  slide_to(tab, 700)
  friend = open_page("/#{share(tab)}", browser: "friend")
  arrive(friend)
  expect figures(friend) == ["700", "207", "2,070", "10", "16", "10"]
  expect verdict(friend)[0] == "Endless · thrill 333" and wax_seals(friend) == (1, 1)
  expect verdict(friend)[1].starts_with("Tick 750 was exactly like tick 120.")
  expect slider_ticks(friend) == slider_ticks(tab) and slider_ticks(tab)[2] != 750
  expect readout(friend, "I5") == "I5: Crossing, 1 tick, above leads by 5, left by 1"
}

test "a friend gets my paused run that has no verdict, and can go on with it" {
  set_time_limit(2m)
  tab = open_tab("/#workshop")
  for _ in 0..41 { tab.click("One tick") }
  friend = open_page("/#{share(tab)}", browser: "friend")
  arrive(friend)
  wait(1s)
  expect verdict(friend)[0] == "Paused" and not is_looking_back(friend)
  expect figures(friend) == ["41", "0", "0", "10", "3", "23"]
  friend.click("One tick")
  expect figures(friend) == ["42", "0", "0", "10", "4", "22"]
}

test "a run that's moving plays on for both of us, unless my friend has asked for less motion" {
  set_time_limit(2m)
  tab = open_page("/#three-streams", frame_rate: 10)
  skip_to_verdict(tab)
  shared_tick = tick(tab)
  link = share(tab)
  friend = open_page("/#{link}", browser: "friend")
  arrive(friend)
  expect shared_tick >= 18_072 and tick(friend) == shared_tick
  calm = open_page("/#{link}", wants_less_motion: true, browser: "calm friend")
  arrive(calm)
  wait(1s)
  for each_tab in [tab, friend, calm] { expect verdict(each_tab)[0] == "Endless · thrill 166" }
  for moving in [tab, friend] {
    expect moving.is_visible("Pause") and tick(moving) > shared_tick
  }

  expect calm.is_visible("Resume")
  expect slider_ticks(calm) == [shared_tick - 1000, shared_tick, shared_tick]
}

test "with no run, the link has just the machine, and opens with its head start" {
  tab = open_tab("/#workshop")
  link = code.encode(catalog.workshop.start)
  expect share(tab) == link and toasts(tab) == ["A link to this machine is on your clipboard."]
  friend = open_page("/#{link}", browser: "friend")
  arrive(friend)
  expect tick(friend) == 90
  tab.click("Run")
  wait(1s)
  tab.click("Stop")
  expect share(tab) == link
}

test "sharing leaves a skip going, and a film playing" {
  tab = open_page("/#three-streams", frame_rate: 10)
  tab.click("Skip to the verdict")
  wait(100ms)
  expect share(tab).ends_with("/undecided/playing") and verdict(tab)[0] == "Skipping ahead…"
  tab.visit("/#one-tick-apart")
  skip_to_verdict(tab)
  wait(1500ms)
  expect share(tab).ends_with("/70/70/crash-G5/paused") and tab.is_visible("Slow replay")
}

test "a friend can pass the moment on, or share one of the changed machine" {
  tab = open_page("/#one-tick-apart", frame_rate: 10)
  skip_to_verdict(tab)
  first = share(tab)
  friend = open_page("/#{first}", browser: "friend")
  arrive(friend)
  expect share(friend) == first
  tap_with(friend, "Zigzag", "G3")
  skip_to_verdict(friend)
  friend.click("Pause")
  wait(5s)  // My own toast has gone by then.
  tab.visit("/#{share(friend)}")
  arrive(tab)
  expect verdict(tab)[0] == "Endless · thrill 125" and figures(tab) == figures(friend)
}
