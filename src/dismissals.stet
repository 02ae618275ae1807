// The lines that decisions have taken off one race's list to check.
import ./change { Change, Item }
import ./totals { Mismatch }
import ./votes { Votes }

// An `accept` that couldn't publish the figures leaves their line on the list.
pub data Dismissal { sent: Votes, is_only_if_published: Bool }

pub data Dismissals {
  sendings: Map<(Moment, Item), List<Dismissal>> = Map(),
  mismatches: List<Mismatch> = [],
}

pub fn Dismissals.cover(self, line: Change) -> Bool {
  @cover_at(line.time, line) or (line.held_at() is some(time) and @cover_at(time, line))
}

fn Dismissals.cover_at(self, time: Moment, line: Change) -> Bool {
  if @sendings.is_empty() { return false }
  dismissed = @sendings.get((time, line.item())) else return false
  dismissed.any(
    each => each.sent == line.sent
      and not (each.is_only_if_published and line.verdict is :contradiction)
  )
}
