// Judges one race again, as if the decisions that stand had always been known.
import ./canvass { Canvass }
import ./decision { Subject }
import ./dismissals { Dismissal, Dismissals }
import ./orders { Orders }
import ./standing { Standing }
import ./timeline { Timeline }
import ./totals { Mismatch }

pub fn judge(night: Timeline, decided: Standing) -> Canvass {
  var canvass = replay(night, orders_of(decided))
  canvass.dismissed = dismissals_of(canvass, night, decided)
  canvass
}

fn replay(night: Timeline, by_time: Map<Moment, Orders>) -> Canvass {
  var canvass = Canvass.new()
  for delivery in night.deliveries {
    canvass.apply_as_ordered(
      delivery.time,
      delivery.news,
      by_time.get(delivery.time) else Orders {},
    )
  }

  canvass
}

fn orders_of(decided: Standing) -> Map<Moment, Orders> {
  var by_time = Map<Moment, Orders>()
  for reach in decided.reaches {
    item = reach.decision.subject.item else continue
    if reach.decision.action is not :reject { continue }
    for sending in reach.sendings {
      for sent in sending.matching(reach.decision.subject.sent) {
        by_time.get_or_insert(sending.time, Orders {}).reject(item, sent, reach.decision.by)
      }
    }
  }

  by_time
}

fn dismissals_of(canvass: Canvass, night: Timeline, decided: Standing) -> Dismissals {
  var dismissed = Dismissals {}
  for reach in decided.reaches {
    if reach.decision.action is :reject { continue }
    subject = reach.decision.subject
    item = subject.item else {
      dismissed.mismatches.append(still_differing(subject, canvass, night))
      continue
    }

    for sending in reach.sendings {
      for sent in sending.matching(subject.sent) {
        dismissed.sendings.get_or_insert((sending.time, item), []).push(Dismissal { sent })
      }
    }
  }

  dismissed
}

// The mismatches like the one that's named, if all the totals since have had one.
fn still_differing(named: Subject, canvass: Canvass, night: Timeline) -> List<Mismatch> {
  since = canvass.mismatches.filter(each => each.time >= named.time)
  first =
    since.first_where(each => each.time == named.time and each.stated == named.sent) else return []
  alike = since.filter(each => each.excess() == first.excess())
  times = Set.of(alike.map(each => each.time))
  has_ended = night.deliveries.any(each => {
    each.time > named.time and not each.news.totals.is_empty() and not times.has(each.time)
  })

  if has_ended { [] } else { alike }
}
