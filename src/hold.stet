// A contradiction that nothing has replaced yet, and what has happened to it since.
import ./change { Change }

pub data Hold {
  change: Change,
  is_taken_back: Bool = false,  // the county has since withdrawn the batch that it's on
  is_rejected: Bool = false,    // what it holds has since been sent again, and rejected
}

pub fn Hold.is_on_count(self) -> Bool { @change.part is :count }

pub fn Hold.is_on_batch(self, id: Str) -> Bool { @change.part is :batch(own) and own == id }

pub fn Hold.is_on_withdrawal(self) -> Bool { @change.sent.is_withdrawal() }

// A batch that's held is no longer urgent once the county's totals agree without it.
pub fn Hold.is_open(self, agreed_at: Moment?) -> Bool {
  @is_on_count() or not (agreed_at is some(time) and time >= @change.time)
}

// Whether later totals could release it.
pub fn Hold.awaits_totals(self) -> Bool { @change.is_ruled_out and not @is_rejected }

// The correction that ends it, once the totals of that time have confirmed it.
pub fn Hold.release(self, time: Moment) -> Change {
  Change {
    ..@change,
    time,
    verdict: :correction,
    issue: :released(@change.time),
    is_ruled_out: false,
  }
}
