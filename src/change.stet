// What a snapshot says about one place, and what the auditor made of it.
import ./ledger { Place }
import ./votes { Votes }

pub table Verdict | label: Str {
  unchanged       | "unchanged"
  new_count       | "new count"
  correction      | "correction"
  contradiction   | "contradiction"
  repeat          | "repeat"
}

// A change is about a place's whole count, or about the batch with this id.
pub type Part = count | batch(Text)

// One count or one batch in a race, whenever it's sent.
pub data Item { place: Place, part: Part }

// Why a change is worth a person's attention.
pub type Issue =
  | fell
  | withdrawn
  | swapped_candidates(Text, Text)
  | swapped_methods(other: Text)
  | same_increase
  | conflict
  | batch_resent
  | batch_revised
  | batch_revised_late
  | batch_withdrawn
  | batch_cancelled
  | batch_cancelled_late
  | released(held_at: Moment)
  | ruled_out_before
  | accepted(by: Text)
  | rejected(by: Text)

pub fn Issue.describe(self) -> Text {
  match self {
    :fell => "the count fell"
    :withdrawn => "a full snapshot no longer has this count"
    :swapped_candidates(first, second) => "the columns for {first} and {second} are likely swapped"
    :swapped_methods(other) => "this method's column is likely swapped with {other}"
    :same_increase => "likely a repeated batch: the same votes were added before"
    :conflict => "different figures were sent with the same time"
    :batch_resent => "the batch was sent again and is counted once"
    :batch_revised => "the batch was sent again with other figures"
    :batch_revised_late => "the batch has other figures than when it became part of a count"
    :batch_withdrawn => "a full snapshot no longer has this batch"
    :batch_cancelled => "the batch was sent with zeros"
    :batch_cancelled_late => "the batch was sent with zeros after a count included it"
    :released(_) => "newer totals agree with what was held"
    :ruled_out_before => "these figures were ruled out before"
    :accepted(by) => "accepted by {by}"
    :rejected(by) => "rejected by {by}"
  }
}

pub data Change {
  time: Moment,
  place: Place,
  part: Part,
  before: Votes,  // the figures that were last accepted for that part
  sent: Votes,
  verdict: Verdict,
  issue: Issue? = none,
  is_ruled_out: Bool = false,  // by the county's totals
}

pub fn Change.item(self) -> Item { Item { place: @place, part: @part } }

// For a release, when its figures were sent.
pub fn Change.held_at(self) -> Moment? {
  if @issue is some(:released(time)) { time } else { none }
}

// Whether applying it would alter the place's figures.
pub fn Change.is_proposal(self) -> Bool { @verdict is :new_count | :correction }

// Whether applying it would put its figures on the map. Even an unchanged count would end a hold.
pub fn Change.takes_figures(self) -> Bool {
  @is_proposal() or (@part is :count and @verdict is :unchanged)
}

// Whether applying it would leave that part with no figures, since it's held or withdrawn.
pub fn Change.takes_off_map(self) -> Bool { @verdict is :contradiction or @sent.is_withdrawal() }

// Only a change with an issue gets a line in the log, so all but the harmless ones need one.
pub spec fn Change.has_reason(self) -> Bool {
  @verdict is :unchanged | :new_count or @issue is not none
}

pub fn Change.rule_out(edit self) {
  @verdict = :contradiction
  @is_ruled_out = true
}
