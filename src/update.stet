// What each place is sent at one time.
import ./votes { Votes }

// All that the snapshots of one time say about one place. More than one version of the count, or of
// a batch, is a conflict. A batch that's cancelled has one version, which is a withdrawal.
pub data Update {
  is_full: Bool,
  counts: List<Votes> = [],
  batches: Map<Text, List<Votes>> = Map(),
  kept: Set<Text> = Set(),  // the batches that an editor keeps as they are, though they're left out
}

// Whether a full snapshot without a count would let this batch stay.
pub fn Update.spares(self, id: Text) -> Bool { @batches.has(id) or @kept.has(id) }

// Its batches are then all there is. The count is withdrawn by itself, and so is each other batch.
pub fn Update.is_full_without_count(self) -> Bool { @is_full and @counts.is_empty() }

// With another count, or by withdrawing it.
pub fn Update.replaces_count(self) -> Bool { @is_full or not @counts.is_empty() }

pub fn Update.cancels(self, id: Str) -> Bool {
  @batches.get(id) is some([only]) and only.is_withdrawal()
}
