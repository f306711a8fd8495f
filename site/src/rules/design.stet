// All that a builder chooses about a machine.
import ./board { Board }
import ./machine { Beat, Machine, MarbleCount, most_marbles }
import ./track { Track }

pub data Design { board: Board, beat: Beat = 3, marble_count: MarbleCount = most_marbles }

// Returns none unless the track is closed.
pub fn Design.machine(self) -> Machine? {
  Machine { track: try Track.of(@board), beat: @beat, marble_count: @marble_count }
}
