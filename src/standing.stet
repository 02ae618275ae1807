// Works out which of a race's decisions stand, and what each covers. That depends on the snapshots,
// so it's done again on every run.
import ./decision { Decision }
import ./timeline { Sending, Timeline }
import ./votes { Votes }

// A decision, and the sendings that it covers.
pub data Reach {
  decision: Decision,
  sendings: List<Sending>,
  rivals: List<(Votes, List<Sending>)> = [],  // the other versions that an `accept` rejects
}

// It has no sendings if the decision's snapshot was taken back.
pub fn reach_of(decision: Decision, night: Timeline, discarded: Set<Moment>) -> Reach {
  require decision.action is not :discard

  subject = decision.subject
  unsent = Reach { decision, sendings: [] }
  delivery = night.delivery_at(subject.time) else return unsent
  item = subject.item else {
    if not delivery.news.totals.has(subject.sent) { return unsent }
    return Reach { decision, sendings: [Sending { time: subject.time, versions: [subject.sent] }] }
  }

  sendings = night.sendings(item, time => discarded.has(time) and time != subject.sent_at())

  // Keeping figures off the map can't hide a new conflict, as the other version is still judged.
  ends_at_new_conflict = decision.action is not :reject
  repeats = timeline.repeats_of(subject.sent, subject.sent_at(), sendings, ends_at_new_conflict)
  var reach = Reach { decision, sendings: repeats }
  if decision.action is :accept
      and repeats.first_where(each => each.time == subject.time) is some(named) {
    for rival in named.versions.filter(version => version != subject.sent) {
      reach.rivals.push((rival, timeline.repeats_of(rival, subject.time, sendings, false)))
    }
  }

  reach
}

// Another file with the same time, in place of the one that was taken back, isn't discarded.
pub fn is_discard_in_force(decision: Decision, night: Timeline) -> Bool {
  decision.action is :discard
    and night.delivery_at(decision.subject.time) is some(delivery)
    and delivery.files.has_any(decision.files)
}

pub data Standing {
  discards: Map<Moment, Decision>,
  reaches: List<Reach>,  // of the other decisions, oldest first
}

pub fn Standing.new(decisions: [Decision], night: Timeline) -> Standing {
  var discards = Map<Moment, Decision>()
  for each in decisions {
    if is_discard_in_force(each, night) { _ = discards.get_or_insert(each.subject.time, each) }
  }

  discarded = Set.of(discards.keys())
  reaches = decisions
    .filter(each => each.action is not :discard)
    .map(each => reach_of(each, night, discarded))
  Standing { discards, reaches: reaches.filter(reach => not reach.sendings.is_empty()) }
}

pub fn Standing.numbers(self) -> List<Int> {
  @discards.map((_, each) => each.number) + @reaches.map(reach => reach.decision.number)
}
