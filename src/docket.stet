// All of a desk's decisions. Each race is heard and judged by itself.
//
// A row of an editor's file becomes a decision once, by way of `Docket.hear`:
//   1. requests.stet reads it as a Request.
//   2. hearing.stet makes that a Decision, which the desk keeps. It has naming.stet find what the
//      row names, and revising.stet end the decisions that it replaces or undoes.
//
// A decision takes effect again on every run, by way of `Docket.apply_to`:
//   3. standing.stet works out whether it stands, and which sendings on the Timeline it covers.
//   4. rejudging.stet turns those into Orders for each time, and into Dismissals for the list to
//      check. It replays the race's night through `Canvass.apply_as_ordered`.
//   5. There, orders.stet screens out what's rejected, and the books let through what's accepted.
import ./archive { Archive }
import ./audit { Audit }
import ./change { Item }
import ./decision { Decision }
import ./hearing
import ./rejudging
import ./requests { Request }
import ./snapshot { Race }
import ./spelling { Spellings }
import ./standing { Standing }
import ./timeline { Timeline }

pub type Docket {
  archive: Archive,
  spellings: Spellings,
  pub readonly decisions: List<Decision>,  // oldest first
}

// The archive has to have the races that the decisions name, and those that any new rows will.
pub fn Docket.new(take archive: Archive, audit: Audit, take decisions: List<Decision>) -> Docket {
  // An older snapshot may have changed a name's spelling since.
  var spellings = copy audit.spellings, respelled = decisions
  for edit each in respelled {
    edit subject = each.subject
    spellings.adopt_names(edit subject.race, edit subject.item)
    subject.sent = spellings.adopt_candidates(subject.sent)
    if edit each.rivals is some(rivals) {
      for edit rival in rivals { rival = spellings.adopt_candidates(rival) }
    }
  }

  Docket { archive, spellings, decisions: respelled }
}

// Adds the decisions in an editor's file, or fails with Unreadable.
pub fn Docket.hear(edit self, take requests: List<Request>, now: Moment) {
  // The file is taken whole or not at all.
  claim if fails { identical(@decisions, old @decisions) }

  var rows = requests
  for edit row in rows { @spellings.adopt_names(edit row.race, edit row.item) }
  last_number = @decisions.last()?.number else 0
  var by_race = @by_race()
  for race, own in rows.group_by(row => row.race) {
    edit decisions = by_race.get_or_insert(race, [])
    night = @timeline(race, decisions, own.filter_map(row => row.item))
    decisions = hearing.hear(own, decisions, night, last_number, now)
  }

  @decisions = by_race.values().flatten().sorted_by(each => each.number)
}

// Judges each race again that has a decision standing. The others are left as they are.
pub fn Docket.apply_to(self, edit audit: Audit) {
  var numbers = Set<Int>()
  for race, decisions in @by_race() {
    night = @timeline(race, decisions, [])
    decided = Standing(decisions, night)
    if decided.numbers().is_empty() { continue }
    numbers.extend(decided.numbers())
    audit.replace_race(race, rejudging.judge(night, decided))
  }

  audit.record = @decisions
    .map(each => (copy each, numbers.has(each.number)))
    .filter(((each, stands)) => stands or not each.is_repeat)
}

fn Docket.by_race(self) -> Map<Race, List<Decision>> {
  @decisions.group_by(each => each.subject.race)
}

fn Docket.timeline(self, race: Race, decisions: [Decision], more: [Item]) -> Timeline {
  items = decisions.filter_map(each => each.subject.item) + more.list()
  Timeline(@archive.deliveries(race, @spellings), items.map(item => item.place))
}
