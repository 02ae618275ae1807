// Works out which of a race's decisions stand, and what each covers. That depends on the snapshots,
// so it's done again on every run.
import ./decision { Decision }
import ./timeline { Sending, Timeline }
import ./votes { Votes }

// A decision, and the sendings that it covers.
pub data Reach {
  decision: Decision,
  sendings: List<Sending>,
  rivals: List<(Votes, List<Sending>)> = [],  // the other versions that an `accept` rejects
}

// It has no sendings if the decision's snapshot was taken back.
pub fn reach_of(decision: Decision, night: Timeline) -> Reach {
  subject = decision.subject
  unsent = Reach { decision, sendings: [] }
  delivery = night.delivery_at(subject.time) else return unsent
  item = subject.item else {
    if not delivery.news.totals.has(subject.sent) { return unsent }
    return Reach { decision, sendings: [Sending { time: subject.time, versions: [subject.sent] }] }
  }

  sendings = night.sendings(item, _ => false)

  // Keeping figures off the map can't hide a new conflict, as the other version is still judged.
  ends_at_new_conflict = decision.action is not :reject
  repeats = timeline.repeats_of(subject.sent, subject.sent_at(), sendings, ends_at_new_conflict)
  var reach = Reach { decision, sendings: repeats }
  if decision.action is :accept
      and repeats.first_where(each => each.time == subject.time) is some(named) {
    for rival in named.versions.filter(version => version != subject.sent) {
      reach.rivals.push((rival, timeline.repeats_of(rival, subject.time, sendings, false)))
    }
  }

  reach
}

pub data Standing { reaches: List<Reach> }  // oldest decision first

pub fn Standing.new(decisions: [Decision], night: Timeline) -> Standing {
  reaches = decisions.map(each => reach_of(each, night))
  Standing { reaches: reaches.filter(reach => not reach.sendings.is_empty()) }
}

pub fn Standing.numbers(self) -> List<Int> { @reaches.map(reach => reach.decision.number) }
