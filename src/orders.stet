// What the decisions that stand say about the returns of one time.
import ./change { Item }
import ./ledger { Place }
import ./snapshot { Returns }
import ./votes { Votes }

pub data Rejection { sent: Votes, by: Text }

// `ends_conflict` says that it would have been held for the versions that are now rejected.
pub data Acceptance { by: Text, ends_conflict: Bool }

pub data Orders {
  rejected: Map<Item, List<Rejection>> = Map(),
  accepted: Map<Item, Acceptance> = Map(),
}

// Where the books have to depart from their usual rules.
pub data Overrides {
  untouched: Set<Place> = Set(),            // full returns withdraw nothing from these places
  kept: Map<Place, Set<Text>> = Map(),      // nor these batches from theirs
  accepted: Map<Item, Acceptance> = Map(),  // these aren't held, whatever the totals say
}

// A sending is only rejected once, by the last editor to do so.
pub fn Orders.reject(edit self, item: Item, sent: Votes, by: Text) {
  edit rejections = @rejected.get_or_insert(item, [])
  rejections.retain(each => each.sent != sent)
  rejections.push(Rejection { sent, by })
}

pub fn Orders.accept(edit self, item: Item, sent: Votes, acceptance: Acceptance) {
  @accepted[item] = acceptance
  edit rejections = @rejected.get(item) else return
  rejections.retain(each => each.sent != sent)
  if rejections.is_empty() { _ = @rejected.swap_remove(item) }
}

pub fn Orders.rejects(self, item: Item, sent: Votes) -> Bool {
  @rejected.get(item) is some(rejections) and rejections.any(each => each.sent == sent)
}

// The places whose count is rejected in every version, or whose count's withdrawal is.
pub fn Orders.barred_places(self, news: Returns) -> Set<Place> {
  var barred = Set<Place>()
  for item, _ in @rejected {
    if item.part is :count { barred.add(item.place) }
  }

  for count in news.counts {
    if not @rejects(Item { place: count.place, part: :count }, count.votes) {
      _ = barred.swap_remove(count.place)
    }
  }

  barred
}

// The returns without what's rejected, and without the batches that come with a rejected count.
pub fn Orders.screen(self, news: Returns) -> Returns {
  barred = @barred_places(news)
  Returns {
    ..news,
    counts: news.counts.filter(count => {
      not @rejects(Item { place: count.place, part: :count }, count.votes)
    }),
    batches: news.batches.filter(batch => {
      not barred.has(batch.place)
        and not @rejects(Item { place: batch.place, part: :batch(batch.id) }, batch.votes)
    }),
    cancellations: news.cancellations.filter(zeros => {
      not barred.has(zeros.place)
        and not @rejected.has(Item { place: zeros.place, part: :batch(zeros.id) })
    }),
  }
}
