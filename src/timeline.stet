// Follows a count or a batch through the night as it was sent, to find where a county repeats
// itself.
import ./archive { Delivery }
import ./change { Item }
import ./ledger { Place }
import ./votes { Votes }

// What one time has for a count or a batch. A withdrawal counts as one version.
pub data Sending {
  time: Moment,
  versions: List<Votes>,
  batch_changes: Int = 0,  // for a count, how often its place's batches have changed so far
}

// The versions that are these figures. A 0 only tells figures apart where they conflict.
pub fn Sending.matching(self, figures: Votes) -> List<Votes> {
  if @versions.has(figures) { return [figures] }
  @versions.filter(version => version.is_like(figures))
}

fn are_among(versions: [Votes], others: [Votes]) -> Bool {
  versions.size <= others.size
    and versions.all(version => others.any(other => version.is_like(other)))
}

// What one time has for a place.
data Mention {
  time: Moment,
  is_full: Bool,
  counts: List<Votes> = [],
  batches: Map<Text, List<Votes>> = Map(),
  zeros: Set<Text> = Set(),
}

fn Mention.withdraws(self, id: Text) -> Bool {
  @counts.is_empty() and not @batches.has(id) and (@is_full or @zeros.has(id))
}

pub type Timeline {
  pub readonly deliveries: List<Delivery>,  // oldest first
  mentions: Map<Place, List<Mention>>,
}

// Only the counts and batches at these places can be followed.
pub fn Timeline.new(take deliveries: List<Delivery>, places: [Place]) -> Timeline {
  var mentions = Map.of(places, place => (copy place, List<Mention>()))
  for delivery in deliveries {
    blank = Mention { time: delivery.time, is_full: delivery.news.is_full }
    var found = Map<Place, Mention>()
    for count in delivery.news.counts {
      if not mentions.has(count.place) { continue }
      found.get_or_insert(count.place, blank).counts.push_unique(count.votes)
    }

    for batch in delivery.news.batches {
      if not mentions.has(batch.place) { continue }
      edit batches = found.get_or_insert(batch.place, blank).batches
      batches.get_or_insert(batch.id, []).push_unique(batch.votes)
    }

    for zeros in delivery.news.cancellations {
      if mentions.has(zeros.place) { found.get_or_insert(zeros.place, blank).zeros.add(zeros.id) }
    }

    if blank.is_full {
      for place, _ in mentions { _ = found.get_or_insert(place, blank) }
    }

    for place, mention in take found { mentions[place].push(mention) }
  }

  Timeline { deliveries, mentions }
}

pub fn Timeline.delivery_at(self, time: Moment) -> read Delivery? {
  delivery = try @deliveries.get(@deliveries.partition_point(each => each.time < time))
  if delivery.time == time { delivery } else { none }
}

// Oldest first, and without those at the times to skip.
pub fn Timeline.sendings(self, item: Item, is_skipped: fn(Moment) -> Bool) -> List<Sending> {
  match item.part {
    :count => count_sendings(@mentions[item.place], is_skipped)
    :batch(id) =>
      batch_sendings(@mentions[item.place], id).filter(each => not is_skipped(each.time))
  }
}

fn batch_sendings(mentions: [Mention], id: Text) -> List<Sending> {
  var sendings = List<Sending>()
  for mention in mentions {
    if mention.batches.get(id) is some(versions) {
      sendings.push(Sending { time: mention.time, versions })
    } else if mention.withdraws(id) and not sendings.is_empty() {
      sendings.push(Sending { time: mention.time, versions: [Votes.withdrawal()] })
    }
  }

  sendings
}

fn count_sendings(mentions: [Mention], is_skipped: fn(Moment) -> Bool) -> List<Sending> {
  var sendings = List<Sending>(), batches = Map<Text, List<Votes>>(), batch_changes = 0
  var had_count = false, had_batch = false
  for mention in mentions {
    // A full file that has nothing for a place withdraws all its batches as one count.
    is_withdrawal = mention.is_full
      and mention.counts.is_empty()
      and (had_count or (had_batch and mention.batches.is_empty()))
    had_count = had_count or is_withdrawal or not mention.counts.is_empty()
    had_batch = had_batch or not mention.batches.is_empty()
    if is_skipped(mention.time) { continue }

    if update_batches(edit batches, mention) { batch_changes += 1 }
    versions: List<Votes> = if is_withdrawal { [Votes.withdrawal()] } else { copy mention.counts }
    if not versions.is_empty() {
      sendings.push(Sending { time: mention.time, versions, batch_changes })
    }
  }

  sendings
}

// Returns whether any batch is new, changed or withdrawn.
fn update_batches(edit batches: Map<Text, List<Votes>>, mention: Mention) -> Bool {
  size = batches.size
  if mention.is_full or not mention.zeros.is_empty() {
    batches.retain((id, _) => not mention.withdraws(id))
  }

  var has_changed = batches.size < size
  for id, versions in mention.batches {
    if not (batches.get(id) is some(last) and are_among(versions, last)) { has_changed = true }
    batches[id] = versions
  }

  has_changed
}

// The sendings of these figures before and after this time, as far as anything different. It's
// empty if they weren't sent at this time. A conflict that wasn't there then may be made to end it
// too.
pub fn repeats_of(
  figures: Votes,
  time: Moment,
  sendings: [Sending],
  ends_at_new_conflict: Bool,
) -> List<Sending> {
  at = sendings.find_where(sending => sending.time == time) else return []
  named = sendings[at]
  if not named.versions.has(figures) { return [] }
  var first = at, last = at
  while first > 0 and repeats(sendings[first - 1], named, figures, ends_at_new_conflict) {
    first -= 1
  }

  while last + 1 < sendings.size
      and repeats(sendings[last + 1], named, figures, ends_at_new_conflict) {
    last += 1
  }

  sendings[first..last + 1].list()
}

fn repeats(sending: Sending, named: Sending, figures: Votes, ends_at_new_conflict: Bool) -> Bool {
  sending.batch_changes == named.batch_changes
    and sending.versions.any(version => version.is_like(figures))
    and (not ends_at_new_conflict or are_among(sending.versions, named.versions))
}
