// All that a builder chooses about a machine.
import ./board { Board }
import ./machine { Beat, Machine, MarbleCount, most_marbles }
import ./track { Track }

pub data Design { board: Board, beat: Beat = 3, marble_count: MarbleCount = most_marbles }

// Whether the machine has this design's pieces, its beat and its number of marbles.
pub fn Design.describes(self, machine: Machine) -> Bool {
  machine.track.board == @board and machine.beat == @beat and machine.marble_count == @marble_count
}

// Returns none unless the track is closed.
pub fn Design.machine(self) -> Machine? {
  claim if result is some(machine) { @describes(machine) }

  Machine { track: try Track.of(@board), beat: @beat, marble_count: @marble_count }
}
