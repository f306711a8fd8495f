// A plain model of Undo and Redo on one bench. It shares no code with the page's own steps.
import ../../rules/design { Design }

// The machines that the bench has had, and which of them is on its board.
pub data Timeline { designs: List<Design>, at: Int = 0 }

pub fn Timeline.new(take start: Design) -> Timeline { Timeline { designs: [start] } }

pub fn Timeline.design(self) -> Design { @designs[@at] }
pub fn Timeline.steps_to_undo(self) -> Int { @at }
pub fn Timeline.steps_to_redo(self) -> Int { @designs.size - 1 - @at }

pub fn Timeline.change(edit self, take design: Design) {
  if design == @design() { return }
  @at += 1
  @designs.truncate(@at)
  @designs.push(design)
}

// These two return false if there's no step to take.
pub fn Timeline.undo(edit self) -> Bool {
  if @steps_to_undo() == 0 { return false }
  @at -= 1
  true
}

pub fn Timeline.redo(edit self) -> Bool {
  if @steps_to_redo() == 0 { return false }
  @at += 1
  true
}
