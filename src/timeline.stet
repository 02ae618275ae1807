// Follows a count or a batch through the night as it was sent, to find where a county repeats
// itself.
import ./archive { Delivery }
import ./change { Item }
import ./ledger { Place }
import ./update { Update, group_by_place, is_cancellation }
import ./votes { Votes }

// What one time has for a count or a batch. A withdrawal counts as one version.
pub data Sending {
  time: Moment,
  versions: List<Votes>,
  batch_changes: Int = 0,  // for a count, how often its place's batches have changed so far
}

// The versions that are these figures. A 0 only tells figures apart where they conflict.
pub fn Sending.matching(self, figures: Votes) -> List<Votes> {
  if @versions.has(figures) { return [figures] }
  @versions.filter(version => version.is_like(figures))
}

fn are_among(versions: [Votes], others: [Votes]) -> Bool {
  versions.size <= others.size
    and versions.all(version => others.any(other => version.is_like(other)))
}

pub type Timeline {
  pub readonly deliveries: List<Delivery>,  // oldest first
  updates: Map<Place, List<(Moment, Update)>>,
}

// Only the counts and batches at these places can be followed.
pub fn Timeline.new(take deliveries: List<Delivery>, places: [Place]) -> Timeline {
  var updates = Map.of(places, place => (copy place, List<(Moment, Update)>()))
  for delivery in deliveries {
    news = delivery.news
    blank = Update { is_full: news.is_full }
    var found = group_by_place(news, place => updates.has(place))
    if news.is_full {
      for place, _ in updates { _ = found.get_or_insert(place, blank) }
    }

    for zeros in news.cancellations {
      if updates.has(zeros.place) { found.get_or_insert(zeros.place, blank).cancel(zeros.id) }
    }

    for place, update in take found { updates[place].push((delivery.time, update)) }
  }

  Timeline { deliveries, updates }
}

pub fn Timeline.delivery_at(self, time: Moment) -> read Delivery? {
  delivery = try @deliveries.get(@deliveries.partition_point(each => each.time < time))
  if delivery.time == time { delivery } else { none }
}

// Oldest first, and without those at the times to skip.
pub fn Timeline.sendings(self, item: Item, is_skipped: fn(Moment) -> Bool) -> List<Sending> {
  match item.part {
    :count => count_sendings(@updates[item.place], is_skipped)
    :batch(id) => batch_sendings(@updates[item.place], id).filter(each => not is_skipped(each.time))
  }
}

fn batch_sendings(updates: [(Moment, Update)], id: Text) -> List<Sending> {
  var sendings = List<Sending>()
  for (time, update) in updates {
    // A batch can only be withdrawn once it has been sent.
    was_sent = not sendings.is_empty()
    if update.batches.get(id) is some(versions) {
      if was_sent or not is_cancellation(versions) { sendings.push(Sending { time, versions }) }
    } else if was_sent and update.is_full_without_count() {
      sendings.push(Sending { time, versions: [Votes.withdrawal()] })
    }
  }

  sendings
}

fn count_sendings(updates: [(Moment, Update)], is_skipped: fn(Moment) -> Bool) -> List<Sending> {
  var sendings = List<Sending>(), batches = Map<Text, List<Votes>>(), batch_changes = 0
  var had_count = false, had_batch = false
  for (time, update) in updates {
    // A full file that has nothing for a place withdraws all its batches as one count.
    is_withdrawal =
      update.is_full_without_count() and (had_count or (had_batch and update.batches.is_empty()))
    had_count = had_count or is_withdrawal or not update.counts.is_empty()
    had_batch = had_batch or update.batches.any((id, _) => not update.cancels(id))
    if is_skipped(time) { continue }

    if update_batches(edit batches, update) { batch_changes += 1 }
    versions: List<Votes> = if is_withdrawal { [Votes.withdrawal()] } else { copy update.counts }
    if not versions.is_empty() { sendings.push(Sending { time, versions, batch_changes }) }
  }

  sendings
}

// Returns whether any batch is new, changed or withdrawn.
fn update_batches(edit batches: Map<Text, List<Votes>>, update: Update) -> Bool {
  size = batches.size
  if update.is_full_without_count() { batches.retain((id, _) => update.spares(id)) }
  var has_changed = batches.size < size
  for id, versions in update.batches {
    if is_cancellation(versions) {
      if batches.swap_remove(id) is not none { has_changed = true }
    } else {
      if not (batches.get(id) is some(last) and are_among(versions, last)) { has_changed = true }
      batches[id] = versions
    }
  }

  has_changed
}

// The sendings of these figures before and after this time, as far as anything different. It's
// empty if they weren't sent at this time. A conflict that wasn't there then may be made to end it
// too.
pub fn repeats_of(
  figures: Votes,
  time: Moment,
  sendings: [Sending],
  ends_at_new_conflict: Bool,
) -> List<Sending> {
  at = sendings.find_where(sending => sending.time == time) else return []
  named = sendings[at]
  if not named.versions.has(figures) { return [] }
  var first = at, last = at
  while first > 0 and repeats(sendings[first - 1], named, figures, ends_at_new_conflict) {
    first -= 1
  }

  while last + 1 < sendings.size
      and repeats(sendings[last + 1], named, figures, ends_at_new_conflict) {
    last += 1
  }

  sendings[first..last + 1].list()
}

fn repeats(sending: Sending, named: Sending, figures: Votes, ends_at_new_conflict: Bool) -> Bool {
  sending.batch_changes == named.batch_changes
    and sending.versions.any(version => version.is_like(figures))
    and (not ends_at_new_conflict or are_among(sending.versions, named.versions))
}
