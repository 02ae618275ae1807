// How a file's decisions fit in with each other, and with those that a race already has.
import ./change { Item }
import ./decision { Decision }
import ./standing { Reach, Standing, reach_of }
import ./timeline { Timeline }

// The numbers of two decisions in one file.
pub data Disagreement { earlier: Int, later: Int }

type ByItem = Map<Item?, List<Reach>>

fn by_item(reaches: [Reach]) -> ByItem { reaches.group_by(reach => reach.decision.subject.item) }

// The earlier decisions, with any that are ended marked so, and then the new ones. A row that only
// says what it said before is left out. Another row's repeat is kept, since a late snapshot may yet
// come between the two.
pub fn revised(
  earlier: [Decision],
  before: Standing,
  heard: [Decision],
  night: Timeline,
) -> List<Decision> {
  discards = heard.filter(each => each.action is :discard).map(each => each.subject.time)
  discarded = Set.of(discards + before.discards.keys())
  live =
    by_item(earlier.filter(each => each.is_live()).map(each => reach_of(each, night, discarded)))
  (in_force, stands) = (by_item(before.reaches), Set.of(before.numbers()))

  var file = FileSoFar {}, ended = Set<Int>(), taken = List<Decision>()
  for each in heard {
    (reach, item) = (reach_of(each, night, discarded), each.subject.item)
    others = live.get(item) else []
    ends_discard = each.action is not :discard
      and others.any(other => other.decision.action is :discard and other.decision.has_row_of(each))
    if not file.add(reach, ends_discard) { continue }
    if is_said_already(reach, others, in_force.get(item) else [], night) { continue }

    numbers = ended_by(reach, others, stands).filter(number => not ended.has(number))
    if each.action is :undo and numbers.is_empty() { continue }
    ended.extend(numbers)
    if ends_discard {
      for other in earlier {
        if other.action is :discard and other.subject.time == each.subject.time {
          ended.add(other.number)
        }
      }
    }

    taken.push(each)
  }

  var decisions = earlier.list()
  for edit each in decisions {
    if not ended.has(each.number) { continue }
    each.is_ended = true
    if stands.has(each.number) { each.is_repeat = false }
  }

  decisions + taken
}

// The same row made this decision before, and nothing has replaced it.
fn is_said_already(reach: Reach, others: [Reach], in_force: [Reach], night: Timeline) -> Bool {
  said = reach.decision
  twin = others.first_where(other => {
    other.decision.action == said.action and other.decision.has_row_of(said)
  }) else return false

  if said.action is :discard { return standing.is_discard_in_force(twin.decision, night) }
  in_force.any(other => other.is_repeated_by(reach))
}

// A row's decision ends its last one for good, and an undo ends any on the same thing. What those
// had replaced mustn't come back, and after an undo nor must their repeats.
fn ended_by(reach: Reach, others: [Reach], stands: Set<Int>) -> List<Int> {
  is_undo = reach.decision.action is :undo
  var ended = others.filter(other => {
    other.decision.has_row_of(reach.decision) or (is_undo and other.is_on_same_thing(reach))
  })

  loop {
    next = others.first_where(other => {
      not stands.has(other.decision.number)
        and not ended.any(each => each.decision.number == other.decision.number)
        and ended.any(
          each => each.is_on_same_thing(other) and (is_undo or not each.is_repeated_by(other))
        )
    }) else break

    ended.push(next)
  }

  ended.map(each => each.decision.number)
}

// The rows of the file that have been read.
data FileSoFar {
  reaches: ByItem = Map(),
  discards: Map<Moment, (Bool, Int)> = Map(),  // whether a row wants that time discarded, and which
}

// Returns false if the file has this row already.
fn FileSoFar.add(edit self, reach: Reach, ends_discard: Bool) -> Bool {
  said = reach.decision
  edit others = @reaches.get_or_insert(said.subject.item, [])
  for other in others {
    if disagree(other, reach) {
      fail Disagreement { earlier: other.decision.number, later: said.number }
    }
  }

  if said.action is :discard | :accept or ends_discard {
    is_discard = said.action is :discard
    (was_discard, earlier) = @discards.get_or_insert(said.subject.time, (is_discard, said.number))
    if was_discard != is_discard { fail Disagreement { earlier, later: said.number } }
  }

  if others.any(other => other.decision.has_row_of(said)) { return false }
  others.push(reach)
  true
}

fn disagree(one: Reach, other: Reach) -> Bool {
  (a, b) = (one.decision, other.decision)
  if a.action != b.action { return a.has_row_of(b) or one.is_on_same_thing(other) }

  // They may accept two versions.
  one.is_on_same_thing(other) and not one.covers(other) and not other.covers(one)
}
