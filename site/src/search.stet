// The search for a link's moment: a run that's made out of sight, and can be given up.
import ./playback { Playback, skipped_ticks_per_frame }
import ./rules/bookmark { Bookmark }
import ./rules/machine { Machine }

pub data Progress { tick: Int, furthest_tick: Int }

// This is none unless a search is under way.
pub var progress: Progress? = none

pub live is_under_way = @progress is not none

pub fn give_up() { @progress = none }

// Runs a machine until it has got as far as a moment, or plainly never will. It returns none if the
// search is given up first.
pub fn run_toward(mark: Bookmark, take machine: Machine) -> Playback? {
  var found = Playback(machine)
  loop {
    found.approach(mark, skipped_ticks_per_frame)
    if not mark.is_ahead_of(found.run) { break }
    @progress = Progress { tick: found.run.tick, furthest_tick: mark.furthest_tick }
    _ = await Window.next_frame()
    if not @is_under_way { return none }
  }

  @progress = none
  found
}
