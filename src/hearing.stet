// Turns the rows for one race into decisions, and adds them to that race's.
import ./decision { Decision }
import ./naming { Named }
import ./rejudging
import ./requests { Request, refusal }
import ./revising { Disagreement }
import ./standing { Standing }
import ./timeline { Timeline }

// Returns all the race's decisions, or fails with Unreadable. A new decision's number is its row's,
// counted on from `last_number`.
pub fn hear(
  rows: [Request],
  earlier: [Decision],
  night: Timeline,
  last_number: Int,
  now: Moment,
) -> List<Decision> {
  before = Standing(earlier, night)
  var heard = List<Decision>()
  for at, named in take naming.find_all(rows, earlier, before, night) {
    heard.push(decision_of(rows[at], named else continue, night, last_number, now))
  }

  var decisions = revising.revised(earlier, before, heard, night) catch Disagreement(both) {
    fail refusal(both.later - last_number, "disagrees with row {both.earlier - last_number}")
  }

  after = Standing(decisions, night)
  if first_late_accept(decisions[earlier.size..], night, after) is some(number) {
    problem = "can't accept a change to a batch that an earlier count includes"
    fail refusal(number - last_number, problem)
  }

  mark_repeats(edit decisions[earlier.size..], after)
  decisions
}

fn decision_of(
  row: Request,
  take named: Named,
  night: Timeline,
  last_number: Int,
  now: Moment,
) -> Decision {
  files = if row.action is :discard { night.delivery_at(row.time)?.files } else { none }
  Decision {
    number: last_number + row.number,
    action: row.action,
    subject: named.subject,
    by: row.by,
    note: row.note,
    decided_at: now,
    files: files else Set(),
    rivals: if row.action is :accept { named.rivals } else { none },
  }
}

// Whether a count includes a batch can depend on the other decisions, so this tries them out.
fn first_late_accept(taken: [Decision], night: Timeline, decided: Standing) -> Int? {
  accepts =
    taken.filter(each => each.action is :accept and each.subject.item?.part is some(:batch(_)))
  if accepts.is_empty() { return none }
  late = rejudging.lines_where(rejudging.judge(night, decided), line => {
    line.issue is some(:batch_revised_late | :batch_cancelled_late)
  })

  accepts.first_where(each => late.has((each.subject.time, each.subject.item)))?.number
}

// A new decision that doesn't stand has added nothing to those before it.
fn mark_repeats(edit taken: [Decision], decided: Standing) {
  standing = Set.of(decided.numbers())
  for edit each in taken {
    each.is_repeat = each.is_live() and not standing.has(each.number)
  }
}
