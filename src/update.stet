// What each place is sent at one time.
import ./ledger { Place }
import ./regrouping { has_batches, has_counts, was_sent }
import ./rules
import ./snapshot { Returns }
import ./votes { Votes }

// All that the snapshots of one time say about one place. More than one version of the count, or of
// a batch, is a conflict. A batch that's cancelled has one version, which is a withdrawal.
pub data Update {
  is_full: Bool,
  counts: List<Votes> = [],
  batches: Map<Text, List<Votes>> = Map(),
  kept: Set<Text> = Set(),  // the batches that an editor keeps as they are, though they're left out
}

// Whether a full snapshot without a count would let this batch stay.
pub fn Update.spares(self, id: Text) -> Bool { @batches.has(id) or @kept.has(id) }

// Its batches are then all there is. The count is withdrawn by itself, and so is each other batch.
pub fn Update.is_full_without_count(self) -> Bool { @is_full and @counts.is_empty() }

// With another count, or by withdrawing it.
pub fn Update.replaces_count(self) -> Bool { @is_full or not @counts.is_empty() }

// Whether these are the versions of a batch that was sent with zeros.
pub fn is_cancellation(versions: [Votes]) -> Bool { versions is [only] and only.is_withdrawal() }

pub fn Update.cancels(self, id: Str) -> Bool {
  @batches.get(id) is some(versions) and is_cancellation(versions)
}

// Takes in zeros for a batch. They give way to a full snapshot, a count, or votes for that batch.
pub fn Update.cancel(edit self, id: Text) {
  if not @replaces_count() and not @batches.has(id) { @batches[id] = [Votes.withdrawal()] }
}

// An update for each wanted place that the returns have a count or a batch for. It's left to the
// caller to add any zeros, and the places that full returns leave out.
pub fn group_by_place(news: Returns, is_wanted: fn(Place) -> Bool) -> Map<Place, Update> {
  spec wants_all = every place: Place { is_wanted(place) }
  claim if wants_all {
    has_counts(result, news.counts) and has_batches(result, news.batches)
  }

  claim every place, update in result {
    was_sent(update, news, place)
      and update.kept.is_empty()
      and not rules.says_nothing_at(news, place)
  }

  blank = Update { is_full: news.is_full }
  var updates = Map<Place, Update>()
  for at, count in news.counts {
    invariant if wants_all { has_counts(updates, news.counts[..at]) }
    invariant every place, update in updates { was_sent(update, news, place) }

    if not is_wanted(count.place) { continue }
    prove rules.has_count(news, count.place, count.votes)
    updates.get_or_insert(count.place, blank).counts.push_unique(count.votes)
  }

  for at, batch in news.batches {
    invariant if wants_all {
      has_counts(updates, news.counts) and has_batches(updates, news.batches[..at])
    }

    invariant every place, update in updates { was_sent(update, news, place) }

    if not is_wanted(batch.place) { continue }
    prove rules.has_batch(news, batch.place, batch.id, batch.votes)
    edit batches = updates.get_or_insert(batch.place, blank).batches
    batches.get_or_insert(batch.id, []).push_unique(batch.votes)
  }

  updates
}
