// A stretch is a run of neighboring records that are treated alike.
import ./record_keys { Position }

pub type RecordState = waiting | claimed | done | set_aside

pub type Status = waiting

// It has the records from `start` up to, but not including, `end`.
pub data Stretch { start: Position, end: Position, status: Status } where start < end

pub fn Stretch.size(self) -> Size { @end - @start }

// Returns how many of its records are in this state.
pub fn Stretch.count(self, state: RecordState) -> Size {
  if state is :waiting { @size() } else { 0 }
}
