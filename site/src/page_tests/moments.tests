// Sharing a moment of a run, and opening a link that has one.
import test_tabs { BrowserTab, becomes_true, css, open_tab, wait }

import ../benches/catalog
import ../rules/code
import ../rules/samples { start_of }
import ./helpers/pages {
  figures, is_looking_back, share, shows_wreck, skip_to_verdict, slide_to, slider_ticks, tick,
  title, toasts, verdict, wax_seals,
}
import ./helpers/pointers { readout, tap_with }
import ./helpers/saves { stored_text }
import ./helpers/tabs { link_to, open_page }

with test_tabs

const not_shown = "That link's machine is whole, but its moment can't be shown."

// A true moment of the Plait, which nobody would wait for.
const far_off = "/999999999999/999999999999/endless-333/paused"

fn is_searching(tab: BrowserTab) -> Bool { tab.count(css(".verdict progress")) == 1 }

fn ticks_run(tab: BrowserTab) -> Int {
  tab.attribute(css("progress"), "value")?.to_int() else panic("there's no search")
}

// Waits for a tab that has just followed a link to get there, with no warning.
fn arrive(friend: BrowserTab) {
  expect becomes_true(10s, () => not friend.is_visible("Skipping ahead…"))
  expect title(friend) == "A Shared Machine" and toasts(friend).is_empty()
}

test "a friend sees my crash, with its trace" {
  tab = open_page("/#one-tick-apart", frame_rate: 10)
  skip_to_verdict(tab)
  friend = open_page("/#{share(tab)}", browser: "friend")
  arrive(friend)
  expect toasts(tab) == ["A link to this moment is on your clipboard."]
  expect verdict(friend) == ["Crash!", "Two marbles met in the crossing at G5, on tick 70."]
  expect figures(friend) == ["70", "0", "0", "10", "6", "20"]
  expect friend.texts(css(".ways li"))[..2] == [
    "The leader entered A1 on tick 48 and took 22 ticks.",
    "The follower entered A1 on tick 60 and took 10 ticks.",
  ]
  expect slider_ticks(friend) == [0, 70, 70] and friend.is_disabled("Undo")
}

test "a friend looks back as I was, and then goes to another moment in the same tab" {
  set_time_limit(2m)
  tab = open_page("/#borrowed-time", frame_rate: 10)
  skip_to_verdict(tab)
  slide_to(tab, 150)
  friend = open_page("/#{share(tab)}", browser: "friend")
  arrive(friend)
  expect not shows_wreck(friend) and figures(friend) == ["150", "44", "440", "9", "18", "7"]
  expect friend.is_visible("Looking back from tick 195")
  expect verdict(friend) == ["Crash!", "Two marbles met in the crossing at E5, on tick 195."]
  friend.click("Fast")
  friend.click("Resume")
  expect becomes_true(5s, () => friend.is_visible("Run again"))
  expect shows_wreck(friend) and figures(friend) == ["195", "73", "730", "10", "19", "5"]
  expect slider_ticks(tab) == [0, 150, 195] and tab.is_visible("Resume")

  slide_to(tab, 191)
  friend.visit("/#{share(tab)}")
  arrive(friend)
  wait(500ms)
  expect figures(friend) == ["191", "72", "720", "10", "17", "7"] and friend.is_visible("Resume")
}

test "a friend sees my seal and my leads, from the same furthest tick" {
  tab = open_page("/#plait", frame_rate: 10)
  skip_to_verdict(tab)
  wait(1s)
  slide_to(tab, 700)
  friend = open_page("/#{share(tab)}", browser: "friend")
  arrive(friend)
  expect figures(friend) == ["700", "207", "2,070", "10", "16", "10"]
  expect verdict(friend)[0] == "Endless · thrill 333" and wax_seals(friend) == (1, 1)
  expect verdict(friend)[1].starts_with("Tick 750 was exactly like tick 120.")
  expect slider_ticks(friend) == slider_ticks(tab) and slider_ticks(tab)[2] != 750
  expect readout(friend, "I5") == "I5: Crossing, 1 tick, above leads by 5, left by 1"
}

test "a friend gets my paused run that has no verdict, and can go on with it" {
  set_time_limit(2m)
  tab = open_tab("/#workshop")
  for _ in 0..41 { tab.click("One tick") }
  friend = open_page("/#{share(tab)}", browser: "friend")
  arrive(friend)
  wait(1s)
  expect verdict(friend)[0] == "Paused" and not is_looking_back(friend)
  expect figures(friend) == ["41", "0", "0", "10", "3", "23"]
  friend.click("One tick")
  expect figures(friend) == ["42", "0", "0", "10", "4", "22"]
}

test "a run that's moving plays on for both of us, unless my friend has asked for less motion" {
  set_time_limit(2m)
  tab = open_page("/#three-streams", frame_rate: 10)
  skip_to_verdict(tab)
  shared_tick = tick(tab)
  link = share(tab)
  friend = open_page("/#{link}", browser: "friend")
  arrive(friend)
  expect shared_tick >= 18_072 and tick(friend) == shared_tick
  calm = open_page("/#{link}", wants_less_motion: true, browser: "calm friend")
  arrive(calm)
  wait(1s)
  for each_tab in [tab, friend, calm] { expect verdict(each_tab)[0] == "Endless · thrill 166" }
  for moving in [tab, friend] {
    expect moving.is_visible("Pause") and tick(moving) > shared_tick
  }

  expect calm.is_visible("Resume")
  expect slider_ticks(calm) == [shared_tick - 1000, shared_tick, shared_tick]
}

test "with no run, the link has just the machine, and opens with its head start" {
  tab = open_tab("/#workshop")
  link = code.encode(catalog.workshop.start)
  expect share(tab) == link and toasts(tab) == ["A link to this machine is on your clipboard."]
  friend = open_page("/#{link}", browser: "friend")
  arrive(friend)
  expect tick(friend) == 90
  tab.click("Run")
  wait(1s)
  tab.click("Stop")
  expect share(tab) == link
}

test "sharing leaves a skip going, and a film playing" {
  tab = open_page("/#three-streams", frame_rate: 10)
  tab.click("Skip to the verdict")
  wait(100ms)
  expect share(tab).ends_with("/undecided/playing") and verdict(tab)[0] == "Skipping ahead…"
  tab.visit("/#one-tick-apart")
  skip_to_verdict(tab)
  wait(1500ms)
  expect share(tab).ends_with("/70/70/crash-G5/paused") and tab.is_visible("Slow replay")
}

test "a friend can pass the moment on, or share one of the changed machine" {
  tab = open_page("/#one-tick-apart", frame_rate: 10)
  skip_to_verdict(tab)
  first = share(tab)
  friend = open_page("/#{first}", browser: "friend")
  arrive(friend)
  expect share(friend) == first
  tap_with(friend, "Zigzag", "G3")
  skip_to_verdict(friend)
  friend.click("Pause")
  wait(5s)  // My own toast has gone by then.
  tab.visit("/#{share(friend)}")
  arrive(tab)
  expect verdict(tab)[0] == "Endless · thrill 125" and figures(tab) == figures(friend)
}

test "a link to the wreck plays its film, and one that looks back from it doesn't" {
  link = link_to(start_of("borrowed-time"))
  tab = open_page("{link}/195/195/crash-E5/paused", frame_rate: 10)
  expect figures(tab) == ["195", "73", "730", "10", "19", "5"] and title(tab) == "A Shared Machine"
  wait(1500ms)
  expect tab.is_visible("Slow replay")
  tab.visit("{link}/194/195/crash-E5/playing")
  wait(1500ms)
  expect tick(tab) == 195 and not tab.is_visible("Slow replay")
  tab.back()
  wait(1500ms)
  expect tab.is_visible("Slow replay") and toasts(tab).is_empty()
}

test "a link that was looking back with no verdict leaves the crash its film" {
  tab = open_page("{link_to(start_of("borrowed-time"))}/192/193/undecided/playing", frame_rate: 10)
  expect tab.is_visible("Looking back from tick 193") and verdict(tab)[0] == "No crash yet"
  wait(2s)
  expect tick(tab) == 195 and tab.is_visible("Slow replay")
}

test "a moment that's damaged or untrue opens with the head start, says so, and earns nothing" {
  set_time_limit(2m)
  (id, moment) = each(
    ("plait", ""),
    ("plait", "700/750/endless-333/pau"),
    ("plait", "700/1701/endless-333/paused"),
    ("plait", "700/749/endless-333/paused"),
    ("plait", "700/750/undecided/paused"),
    ("plait", "999999999999/999999999999/endless-999/paused"),
    ("plait", "9223372036854775807/9223372036854775807/crash-I5/paused"),
    ("borrowed-time", "150/150/endless-500/paused"),
    ("borrowed-time", "196/196/crash-E5/paused"),
  )
  tab = open_page("{link_to(start_of(id))}/{moment}", frame_rate: 10)
  expect becomes_true(1s, () => tab.is_visible(not_shown))
  expect title(tab) == "A Shared Machine" and verdict(tab)[0] == "No crash yet"
  expect 90 <= tick(tab) <= 91 and wax_seals(tab) == (0, 0)
  expect stored_text(tab) is none
}

test "an open track has no moment, and a broken machine or a bench's name takes none" {
  moment = "5/5/undecided/paused"
  tab = open_tab("{link_to(start_of("close-the-loop"))}/{moment}")
  expect toasts(tab) == [not_shown] and verdict(tab)[0] == "The track is open"
  for id in ["3-36-bbbb", "workshop"] {
    other = open_tab("/#{id}/{moment}")
    expect toasts(other) == ["That link doesn't hold a whole machine."]
    expect title(other) == "The Loom" and tick(other) == 90
  }
}

test "a changed machine is kept, without the moment, until the original is back" {
  link = link_to(start_of("borrowed-time"))
  tab = open_page("{link}/150/195/crash-E5/paused", frame_rate: 10)
  tap_with(tab, "Crossing", "P1")
  saved = stored_text(tab)
  other = open_page("{link}/191/195/crash-E5/paused", frame_rate: 10)
  expect other.is_visible("You've changed this machine, so the link's moment can't be shown.")
  expect tick(other) == 90 and readout(other, "P1").starts_with("P1: Crossing")
  expect stored_text(other) == saved
  other.click("Undo")
  other.reload()
  expect tick(other) == 191 and is_looking_back(other) and other.is_enabled("Redo")
}

test "a link to the same bench that has no moment, or a false one, leaves its run alone" {
  link = link_to(start_of("plait"))
  tab = open_page("{link}/41/50/undecided/paused", frame_rate: 10)
  for moment in ["", "/41/50", "/700/750/endless-334/playing"] {
    tab.visit(link + moment)
    wait(1s)
    expect slider_ticks(tab) == [0, 41, 50] and verdict(tab)[0] == "Paused"
  }

  expect tab.is_visible(not_shown)
}

test "a late moment is found out of sight, and has the slider's full reach" {
  tab = open_page("{link_to(start_of("plait"))}/19000/20000/endless-333/paused", frame_rate: 10)

  // The hidden run has its seal on tick 750.
  expect becomes_true(1s, () => ticks_run(tab) > 5000)
  expect is_searching(tab) and tick(tab) == 0 and wax_seals(tab) == (0, 0)
  expect verdict(tab)[1]
    .starts_with("The machine is being run to tick 20,000, for the link's moment.")
  expect becomes_true(5s, () => not is_searching(tab))
  expect slider_ticks(tab) == [19_000, 19_000, 20_000]
  expect wax_seals(tab) == (1, 1) and tab.is_visible("Best thrill: 333")
}

test "using the run gives up the search, and its moment doesn't come later" {
  (control, expected) = each(("Stop", 0), ("One tick", 61), ("One tick back", 59))
  link = link_to(start_of("plait"))
  tab = open_page("{link}/60/60/undecided/paused", frame_rate: 10)
  tab.visit("{link}/6000/6000/endless-333/paused")
  expect is_searching(tab)
  tab.click(control)
  wait(2s)
  expect not is_searching(tab) and tick(tab) == expected and toasts(tab).is_empty()
}

test "Run and a skip give up the search too, and start the run from its first tick" {
  set_time_limit(2m)
  mine = open_tab("/#plait")
  link = "/#{share(mine)}/200000/200000/endless-333/paused"
  mine.close()
  tab = open_page(link, frame_rate: 10)
  expect is_searching(tab)
  tab.click("Run")
  expect not is_searching(tab) and tick(tab) == 0

  // The search would have taken 34 seconds.
  wait(40s)
  expect verdict(tab)[0] == "No crash yet" and 320 < tick(tab) < 350

  tab.reload()
  expect is_searching(tab)
  skip_to_verdict(tab)
  expect verdict(tab)[1].starts_with("Tick 750 was exactly like tick 120.")
  wait(1s)
  expect 750 < tick(tab) < 770 and tab.is_visible("Pause")
  expect not is_searching(tab) and toasts(tab).is_empty()
}

test "a search that would never end gives way to Stop, a change, another tab or another link" {
  link = link_to(start_of("plait"))
  tab = open_page(link + far_off, frame_rate: 10)
  tab.click("Stop")
  expect verdict(tab)[0] == "Ready to run"
  for (address, expected) in [(link, 90), ("{link}/5/9/undecided/paused", 5), ("/#workshop", 0)] {
    tab.visit(link + far_off.replace("paused", "playing"))
    expect is_searching(tab)
    tab.visit(address)
    expect not is_searching(tab) and tick(tab) == expected
  }

  tab.visit(link + far_off)
  other = open_page(link + far_off, frame_rate: 10)
  expect is_searching(tab) and is_searching(other)
  tab.type("Marbles", "20")
  wait(200ms)
  expect verdict(tab)[0] == "Ready to run" and not is_searching(other)
  expect other.value("Marbles") == "20"
}
