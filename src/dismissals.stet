// The lines that decisions have taken off one race's list to check.
import ./change { Change, Item }
import ./totals { Mismatch }
import ./votes { Votes }

pub data Dismissal { sent: Votes }

pub data Dismissals {
  sendings: Map<(Moment, Item), List<Dismissal>> = Map(),
  mismatches: List<Mismatch> = [],
}

pub fn Dismissals.cover(self, line: Change) -> Bool {
  @cover_at(line.time, line) or (line.held_at is some(time) and @cover_at(time, line))
}

fn Dismissals.cover_at(self, time: Moment, line: Change) -> Bool {
  if @sendings.is_empty() { return false }
  dismissed = @sendings.get((time, line.item())) else return false
  dismissed.any(each => each.sent == line.sent)
}
