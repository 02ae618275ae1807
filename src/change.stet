// What a snapshot says about one place, and what the auditor made of it.
import ./ledger { Place }
import ./votes { Votes }

pub table Verdict | label: Str      | is_accepted: Bool {
  unchanged       | "unchanged"     | true
  new_count       | "new count"     | true
  correction      | "correction"    | true
  contradiction   | "contradiction" | false
}

// Why a change is worth a person's attention.
pub type Issue = fell | withdrawn | conflict

pub fn Issue.describe(self) -> Text {
  match self {
    :fell => "the count fell"
    :withdrawn => "a full snapshot no longer has this count"
    :conflict => "different figures were sent with the same time"
  }
}

pub data Change {
  time: Moment,
  place: Place,
  before: Votes,  // the figures that were last accepted
  sent: Votes,
  verdict: Verdict,
  issue: Issue? = none,
}
