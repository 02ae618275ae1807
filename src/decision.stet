// A decision as the desk keeps it.
import json { Json }
import ./change { Item }
import ./requests { Action }
import ./snapshot { Race }
import ./votes { Votes }

// What a row named.
pub data Subject {
  time: Moment,
  race: Race,
  item: Item?,              // none for the totals, or for the race as a whole
  sent: Votes,              // empty for a withdrawal, or for a discard of no one version
  held_at: Moment? = none,  // if it's the line for a release, when those figures were sent
}

pub fn Subject.sent_at(self) -> Moment { @held_at else @time }

pub data Decision {
  number: Int,  // a later one has a higher number
  action: Action,
  subject: Subject,
  by: Text,
  note: Text,
  decided_at: Moment,
  files: Set<Text> = Set(),  // for a discard, the snapshots that it set aside
  is_ended: Bool = false,    // for good, as by a later decision from the same row
  // it added nothing when it was taken, so it's only published if it stands
  is_repeat: Bool = false,
  // for an accept, the other versions of its time that were on the desk. Older desks didn't say.
  rivals: List<Votes>? = none,
}

// Whether it's an accept that rejects this other version of its time.
pub fn Decision.was_chosen_over(self, version: Votes) -> Bool {
  @action is :accept
    and version != @subject.sent
    and if @rivals is some(known) { known.has(version) } else { true }
}

// It stands unless its snapshot is taken back, or another is on the same thing.
pub fn Decision.is_live(self) -> Bool { not @is_ended and @action is not :undo }

pub fn Decision.is_on_withdrawal(self) -> Bool {
  @action is :accept | :reject | :dismiss and @subject.sent.is_withdrawal()
}

// Whether one row could have made both. A discard may have named no version.
pub fn Decision.has_row_of(self, other: Decision) -> Bool {
  @subject.time == other.subject.time
    and @subject.item == other.subject.item
    and (@subject.sent == other.subject.sent or @names_no_version() or other.names_no_version())
}

fn Decision.names_no_version(self) -> Bool { @action is :discard and @subject.sent.is_empty() }

pub Decision is Json { is_saved = true }
