// A decision as the desk keeps it.
import json { Json }
import ./change { Item }
import ./requests { Action }
import ./snapshot { Race }
import ./votes { Votes }

// What a row named.
pub data Subject {
  time: Moment,
  race: Race,
  item: Item?,              // none for the totals, or for the race as a whole
  sent: Votes,              // empty for a withdrawal
  held_at: Moment? = none,  // if it's the line for a release, when those figures were sent
}

pub fn Subject.sent_at(self) -> Moment { @held_at else @time }

pub data Decision {
  number: Int,  // a later one has a higher number
  action: Action,
  subject: Subject,
  by: Text,
  note: Text,
  decided_at: Moment,
  files: Set<Text> = Set(),  // for a discard, the snapshots that it set aside
}

pub Decision is Json { is_saved = true }
