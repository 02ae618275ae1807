// Judges one race again, as if the decisions that stand had always been known.
import ./canvass { Canvass }
import ./change { Change, Item }
import ./decision { Decision, Subject }
import ./dismissals { Dismissal, Dismissals }
import ./orders { Acceptance, Orders }
import ./standing { Standing }
import ./timeline { Sending, Timeline }
import ./totals { Mismatch }
import ./votes { Votes }

pub fn judge(night: Timeline, decided: Standing) -> Canvass {
  var by_time = orders_of(decided, _ => false)
  var canvass = replay(night, decided, by_time)

  // Accepting a published figure only dismisses. So it takes that trial to tell which of them also
  // accept the sendings before the one that they name.
  if decided.reaches.any(reach => {
    reach.decision.action is :accept and reach.sendings[0].time < reach.decision.subject.time
  }) {
    accepted = lines_where(canvass, line => line.issue is some(:accepted(_)))
    released = lines_where(canvass, line => line.held_at() is not none)
    by_time = orders_of(decided, named => {
      line = (named.time, named.item)
      if named.held_at is none { accepted.has(line) } else { not released.has(line) }
    })

    canvass = replay(night, decided, by_time)
  }

  canvass.dismissed = dismissals_of(canvass, night, decided, by_time)
  canvass
}

pub fn lines_where(canvass: Canvass, is_wanted: fn(Change) -> Bool) -> Set<(Moment, Item?)> {
  var lines = Set<(Moment, Item?)>()
  for line in canvass.findings {
    if is_wanted(line) { lines.add((line.time, line.item())) }
  }

  lines
}

fn replay(night: Timeline, decided: Standing, by_time: Map<Moment, Orders>) -> Canvass {
  var canvass = Canvass.new()
  for delivery in night.deliveries {
    orders = by_time.get(delivery.time) else Orders {}
    if decided.discards.get(delivery.time) is some(discard) {
      canvass.discard(delivery.time, delivery.news, orders, discard.by)
    } else {
      canvass.apply_as_ordered(delivery.time, delivery.news, orders)
    }
  }

  canvass
}

// An `accept` only reaches back if `is_needed` says so.
fn orders_of(decided: Standing, is_needed: fn(Subject) -> Bool) -> Map<Moment, Orders> {
  var by_time = Map<Moment, Orders>()
  for reach in decided.reaches {
    for (rival, sendings) in reach.rivals { reject(edit by_time, reach.decision, rival, sendings) }
  }

  // What an editor says of some figures outranks what's implied by accepting others.
  for reach in decided.reaches {
    (taken, subject) = (reach.decision, reach.decision.subject)
    if taken.action is :reject { reject(edit by_time, taken, subject.sent, reach.sendings) }
    if taken.action is :accept {
      sendings = reach.sendings.filter(each => each.time >= subject.time or is_needed(subject))
      accept(edit by_time, taken, sendings)
    }
  }

  by_time
}

fn reject(edit by_time: Map<Moment, Orders>, taken: Decision, figures: Votes, sendings: [Sending]) {
  item = taken.subject.item else panic("totals are never rejected")
  for sending in sendings {
    edit orders = by_time.get_or_insert(sending.time, Orders {})
    for sent in sending.matching(figures) { orders.reject(item, sent, taken.by) }
  }
}

fn accept(edit by_time: Map<Moment, Orders>, taken: Decision, sendings: [Sending]) {
  item = taken.subject.item else panic("totals are never accepted")
  first_conflict = sendings.find_where(sending => sending.versions.size > 1)
  for at, sending in sendings {
    edit orders = by_time.get_or_insert(sending.time, Orders {})
    acceptance = Acceptance {
      by: taken.by,
      ends_conflict: first_conflict == at,
      is_of_withdrawal: taken.subject.sent.is_withdrawal(),
    }

    for sent in sending.matching(taken.subject.sent) { orders.accept(item, sent, acceptance) }
  }
}

fn dismissals_of(
  canvass: Canvass,
  night: Timeline,
  decided: Standing,
  by_time: Map<Moment, Orders>,
) -> Dismissals {
  var dismissed = Dismissals {}
  for reach in decided.reaches {
    if reach.decision.action is :reject { continue }
    subject = reach.decision.subject
    item = subject.item else {
      dismissed.mismatches.append(still_differing(subject, canvass, night, decided))
      continue
    }

    for sending in reach.sendings {
      for sent in sending.matching(subject.sent) {
        // An accept just dismisses while it's in conflict with a version that arrived after it.
        is_in_conflict = sending.versions.any(other => {
          other != sent
            and not reach.rivals.any(((rival, _)) => rival.is_like(other))
            and not (by_time.get(sending.time) is some(orders) and orders.rejects(item, other))
        })

        is_only_if_published = reach.decision.action is :accept and not is_in_conflict
        dismissal = Dismissal { sent, is_only_if_published }
        dismissed.sendings.get_or_insert((sending.time, item), []).push(dismissal)
      }
    }
  }

  dismissed
}

// The mismatches like the one that's named, if all the totals since have had one.
fn still_differing(
  named: Subject,
  canvass: Canvass,
  night: Timeline,
  decided: Standing,
) -> List<Mismatch> {
  since = canvass.mismatches.filter(each => each.time >= named.time)
  first =
    since.first_where(each => each.time == named.time and each.stated == named.sent) else return []
  alike = since.filter(each => each.excess() == first.excess())
  times = Set.of(alike.map(each => each.time))
  has_ended = night.deliveries.any(each => {
    each.time > named.time
      and not each.news.totals.is_empty()
      and not times.has(each.time)
      and not decided.discards.has(each.time)
  })

  if has_ended { [] } else { alike }
}
