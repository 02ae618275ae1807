// Works out which of a race's decisions stand, and what each covers. That depends on the snapshots,
// so it's done again on every run.
import ./change { Item }
import ./decision { Decision }
import ./timeline { Sending, Timeline }
import ./votes { Votes }

// A decision, and the sendings that it covers.
pub data Reach {
  decision: Decision,
  sendings: List<Sending>,
  rivals: List<(Votes, List<Sending>)> = [],  // the other versions that an `accept` rejects
}

// Whether it covers what the other names.
pub fn Reach.covers(self, other: Reach) -> Bool {
  @sending_named_by(other) is some(sending)
    and sending.matching(@decision.subject.sent).has(other.decision.subject.sent)
}

fn Reach.sending_named_by(self, other: Reach) -> read Sending? {
  named = other.decision.subject
  if named.item != @decision.subject.item or other.sendings.is_empty() { return none }
  @sendings.first_where(sending => sending.time == named.sent_at())
}

pub fn Reach.is_repeated_by(self, later: Reach) -> Bool {
  @decision.action == later.decision.action and @covers(later)
}

// Whether it rejects this version of that time, by accepting another.
fn Reach.rejects_rival(self, time: Moment, version: Votes) -> Bool {
  @rivals.any(((rival, sendings)) => {
    sendings.any(sending => sending.time == time and sending.matching(rival).has(version))
  })
}

// An accept that repeats another does more if it rejects a version that came since, or if the
// other's time is discarded.
fn Reach.adds_to(self, others: [Reach], discarded: Set<Moment>) -> Bool {
  time = @decision.subject.time
  if @decision.action is not :accept or discarded.has(time) { return false }
  @rivals.any(((rival, _)) => not others.any(other => other.rejects_rival(time, rival)))
    or others.all(
      other => not other.is_repeated_by(self) or discarded.has(other.decision.subject.time)
    )
}

// Only one version of a time can be accepted.
pub fn Reach.is_on_same_thing(self, other: Reach) -> Bool {
  if @decision.action is :accept and other.decision.action is :accept {
    return @sending_named_by(other) is not none or other.sending_named_by(self) is not none
  }

  @covers(other) or other.covers(self)
}

// It has no sendings if the decision's snapshot was taken back, or if it's a discard.
pub fn reach_of(decision: Decision, night: Timeline, discarded: Set<Moment>) -> Reach {
  subject = decision.subject
  unsent = Reach { decision, sendings: [] }
  if decision.action is :discard { return unsent }
  delivery = night.delivery_at(subject.time) else return unsent
  item = subject.item else {
    if not delivery.news.totals.has(subject.sent) { return unsent }
    return Reach { decision, sendings: [Sending { time: subject.time, versions: [subject.sent] }] }
  }

  sendings = night.sendings(item, time => discarded.has(time) and time != subject.sent_at())

  // Keeping figures off the map can't hide a new conflict, as the other version is still judged.
  ends_at_new_conflict = decision.action is not :reject
  repeats = timeline.repeats_of(subject.sent, subject.sent_at(), sendings, ends_at_new_conflict)
  var reach = Reach { decision, sendings: repeats }
  if repeats.first_where(each => each.time == subject.time) is some(named) {
    for rival in named.versions.filter(version => decision.was_chosen_over(version)) {
      reach.rivals.push((rival, timeline.repeats_of(rival, subject.time, sendings, false)))
    }
  }

  reach
}

// Another file with the same time, in place of the one that was taken back, isn't discarded.
pub fn is_discard_in_force(decision: Decision, night: Timeline) -> Bool {
  decision.action is :discard
    and night.delivery_at(decision.subject.time) is some(delivery)
    and delivery.files.has_any(decision.files)
}

pub data Standing {
  discards: Map<Moment, Decision>,
  reaches: List<Reach>,  // of the other decisions, oldest first for each count or batch
}

pub fn Standing.new(decisions: [Decision], night: Timeline) -> Standing {
  live = decisions.filter(each => each.is_live())
  var discards = Map<Moment, Decision>()
  for each in live {
    if is_discard_in_force(each, night) { _ = discards.get_or_insert(each.subject.time, each) }
  }

  discarded = Set.of(discards.keys())
  var by_item = Map<Item?, List<Reach>>()
  for each in live {
    reach = reach_of(each, night, discarded)
    edit others = by_item.get_or_insert(each.subject.item, [])
    if reach.sendings.is_empty() { continue }
    if not others.any(other => other.is_repeated_by(reach)) {
      others.retain(other => not other.is_on_same_thing(reach))
      others.push(reach)
    } else if reach.adds_to(others, discarded) {
      others.push(reach)
    }
  }

  Standing { discards, reaches: by_item.values().flatten() }
}

pub fn Standing.numbers(self) -> List<Int> {
  @discards.map((_, each) => each.number) + @reaches.map(reach => reach.decision.number)
}
