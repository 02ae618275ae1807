// How batches and counts combine at one place.
import ./charts
import ./helpers {
  audit_of, batch, checks_of, count, full, log_of, pair, partial, precinct, rows, stated,
  summary_of, total_of,
}

test "a batch adds to the count, and the next count replaces both" {
  night = [full(0, count("P1", 10, 5)), partial(1, batch("A", 3, 1) + batch("B", 0, 2))]
  expect total_of(audit_of(night)) == pair(13, 8)
  audit = audit_of(night.list() + [partial(2, count("P1", 14, 8))])
  expect total_of(audit) == pair(14, 8) and log_of(audit) == []
}

test "a batch that's sent again is counted once" {
  between = each("", count("P1", 3, 1))
  audit =
    audit_of([partial(1, batch("A", 3, 1)), partial(2, between), partial(3, batch("A", 3, 1))])
  expect total_of(audit) == pair(3, 1) and checks_of(audit) == []
  expect log_of(audit) == [
    "21:03,P1,mail,A,repeat,the batch was sent again and is counted once,Ada 3 / Ben 1,Ada 3 / Ben 1",
  ]
}

test "one id can be used in several precincts" {
  expect total_of(audit_of([partial(1, batch("A", 3, 1) + batch("A", 3, 1, "P2"))])) == pair(6, 2)
}

test "a count includes the batches that have its time" {
  both = partial(1, batch("A", 3, 1) + count("P1", 10, 5))
  expect total_of(audit_of([both, partial(2, each("", batch("A", 3, 1)))])) == pair(10, 5)
}

test "a batch of zeros doesn't make a precinct report" {
  expect total_of(audit_of([partial(1, batch("A", 0, 0))])).is_empty()
}

test "a newer version of a batch replaces the older one" {
  audit = audit_of([partial(1, batch("A", 3, 1)), partial(2, batch("A", 2, 1))])
  expect total_of(audit) == pair(2, 1)
  expect checks_of(audit)[0].starts_with("review,21:02,P1,mail,A,correction,")
}

test "a batch can't be revised once a count includes it" {
  night = [partial(1, batch("A", 3, 1)), full(2, count("P1", 9, 9)), partial(3, batch("A", 4, 1))]
  expect total_of(audit_of(night)) == pair(9, 9)
  expect checks_of(audit_of(night))[0].starts_with("open,21:03,P1,mail,A,contradiction,")
  expect checks_of(audit_of(night.list() + [partial(4, stated(9, 9))]))[0].starts_with("review,")
  expect checks_of(audit_of(night.list() + [full(4, count("P1", 10, 9))])) == []
}

test "two versions of a batch with one time are both left out" {
  night: List<Text> = [
    full(0, count("P1", 10, 5)),
    partial(1, batch("A", 3, 1)),
    partial(1, batch("A", 4, 1)),
  ]

  expect total_of(audit_of(night)) == pair(10, 5) and checks_of(audit_of(night)).size == 2
  settled = audit_of(night + [partial(2, batch("A", 4, 1))])
  expect total_of(settled) == pair(14, 6) and checks_of(settled) == []

  // A count that comes first already has the batch in it.
  late = audit_of(night + [full(2, count("P1", 14, 6)), partial(3, batch("A", 4, 1))])
  expect total_of(late) == pair(14, 6)
}

test "a withdrawn batch can be sent again" {
  night = [partial(1, batch("A", 3, 1)), full(2, ""), partial(3, batch("A", 3, 1))]
  expect total_of(audit_of(night)) == pair(3, 1)
}

test "a full snapshot of batches drops a candidate whose votes it withdraws" {
  ada_only = precinct("P1", "<batch id='A' method='mail'><votes candidate='Ada'>5</votes></batch>")
  audit = audit_of([full(0, count("P1", 10, 5)), full(1, ada_only)])
  expect rows(charts.precincts(audit)) == ["P1,reported,Ada,5,100.00"]

  // He stays while that withdrawal is held.
  held = audit_of([full(0, count("P1", 10, 5)), full(1, ada_only + stated(15, 5))])
  expect rows(charts.precincts(held)) == ["P1,held,Ada,,", "P1,held,Ben,,"]
}

test "the order of two versions that a count covers doesn't matter" {
  (one, other) = (partial(0, batch("A", 0, 10)), partial(0, batch("A", 10, 0)))
  rest: List<Text> = [partial(0, count("P1", 0, 10)), partial(1, batch("A", 0, 10))]
  expect log_of(audit_of(rest + [one, other])) == log_of(audit_of(rest + [other, one]))
}

test "a batch that a full snapshot lists as we have it isn't counted or logged" {
  listed = each("", count("P1", 3, 1)) + batch("A", 3, 1)
  night: List<Text> = [
    partial(1, batch("A", 3, 1) + stated(3, 1)),
    full(2, listed),
    full(3, listed),
  ]
  audit = audit_of(night)
  expect total_of(audit) == pair(3, 1) and log_of(audit) == []
  expect audit.count(:new_count) == 1 and audit.count(:repeat) == 0
  expect audit_of(night + [partial(4, batch("A", 3, 1))]).count(:repeat) == 1
}

test "a full snapshot of batches withdraws a batch that it doesn't list" {
  audit = audit_of([
    partial(0, batch("M-1", 60, 85)),
    partial(5, batch("M-2", 60, 85)),
    full(10, batch("M-1", 60, 85) + stated(60, 85)),
  ])

  expect total_of(audit) == pair(60, 85)
  expect summary_of(audit)
    == "2 new counts, 1 correction, 0 contradictions, 0 repeats. To check: 0 open, 2 to review."
  expect log_of(audit)
    == ["21:10,P1,mail,M-2,correction,a full snapshot no longer has this batch,Ada 60 / Ben 85,"]
}

test "a full snapshot of batches withdraws the older count" {
  batches = batch("M-1", 60, 85) + batch("M-2", 30, 20) + batch("M-3", 5, 7)
  audit =
    audit_of([full(0, count("P1", 90, 105) + stated(90, 105)), full(10, batches + stated(95, 112))])
  expect total_of(audit) == pair(95, 112)
  expect summary_of(audit)
    == "4 new counts, 1 correction, 0 contradictions, 0 repeats. To check: 0 open, 1 to review."
}

const two_batches: Text = batch("M-1", 60, 85) + batch("M-2", 30, 20)

test "a batch that a full snapshot withdrew is a new count when it's next sent" {
  audit = audit_of([
    partial(20, batch("M-2", 30, 20) + stated(90, 105)),
    full(10, batch("M-1", 60, 85) + stated(60, 85)),
    full(0, two_batches + stated(90, 105)),
  ])

  expect total_of(audit) == pair(90, 105)
  expect summary_of(audit)
    == "3 new counts, 1 correction, 0 contradictions, 0 repeats. To check: 0 open, 1 to review."
}

test "the totals can rule out the withdrawal of a batch" {
  night: List<Text> = [
    partial(0, two_batches + stated(90, 105)),
    full(10, batch("M-1", 60, 85) + stated(90, 105)),
  ]

  expect total_of(audit_of(night)) == pair(60, 85)
  expect summary_of(audit_of(night))
    == "2 new counts, 0 corrections, 2 contradictions, 0 repeats. To check: 2 open, 0 to review."

  // The county may put it back by itself, or in a count, and either way it's counted once.
  back = each(batch("M-2", 30, 20), count("P1", 90, 105))
  audit = audit_of(night + [partial(20, back + stated(90, 105)), partial(30, batch("M-2", 30, 20))])
  expect total_of(audit) == pair(90, 105) and checks_of(audit) == []
}

test "a count and each batch since have their own lines, and what's listed isn't a repeat" {
  night: List<Text> = [
    partial(0, count("P1", 90, 105) + two_batches),
    partial(5, batch("M-3", 5, 7) + batch("M-4", 8, 9)),
    full(10, batch("M-1", 60, 85) + batch("M-3", 5, 7) + batch("M-5", 8, 9)),
  ]

  expect total_of(audit_of(night)) == pair(73, 101) and audit_of(night).count(:new_count) == 5
  expect checks_of(audit_of(night)) == [
    "review,21:10,P1,mail,,correction,a full snapshot no longer has this count,Ada 90 / Ben 105,",
    "review,21:10,P1,mail,M-4,correction,a full snapshot no longer has this batch,Ada 8 / Ben 9,",
  ]
  expect total_of(audit_of(night + [partial(20, batch("M-2", 30, 20))])) == pair(103, 121)
}

test "a place is held while the withdrawal of its count is ruled out" {
  listed = batch("M-1", 60, 85) + batch("M-3", 5, 7)
  night: List<Text> = [
    partial(0, count("P1", 90, 105) + two_batches),
    full(5, stated(90, 105)),
    full(10, listed),
    full(15, listed),
  ]

  expect rows(charts.precincts(audit_of(night))) == ["P1,held,Ada,,", "P1,held,Ben,,"]
  expect audit_of(night).count(:new_count) == 3

  // Either the county meant it, or it puts the count back, which still includes both batches.
  meant = audit_of(night + [full(20, listed + stated(65, 92))])
  expect total_of(meant) == pair(65, 92) and checks_of(meant).size == 1
  back = audit_of(
    night + [partial(20, count("P1", 95, 112) + stated(95, 112)), partial(25, two_batches)]
  )
  expect total_of(back) == pair(95, 112) and checks_of(back) == []
}

test "the totals can rule out the withdrawal of a count, a batch or both" {
  night: List<Text> = [partial(0, count("P1", 90, 105)), partial(5, two_batches)]
  (totals, ruled_out) = each((stated(150, 190), 1), (stated(90, 105), 1), (stated(180, 210), 2))
  audit = audit_of(night + [full(10, batch("M-1", 60, 85) + totals)])
  expect total_of(audit) == if totals == stated(90, 105) { pair(60, 85) } else { Votes {} }
  expect log_of(audit).count(line => line.contains("totals disagree")) == ruled_out
  expect audit.count(:correction) == 2 - ruled_out
}

test "a full snapshot of batches ends a hold on the older count" {
  tied = partial(0, count("P1", 7, 5) + count("P1", 8, 5))
  audit = audit_of([tied, full(5, batch("A", 3, 1))])
  expect total_of(audit) == pair(3, 1) and checks_of(audit) == []
}

test "a batch that was ruled out stays out, even after a full snapshot without it" {
  audit = audit_of([
    partial(0, batch("A", 30, 10) + batch("B", 30, 10) + stated(30, 10)),
    full(5, batch("A", 30, 10)),
    partial(10, batch("B", 30, 10)),
  ])

  expect total_of(audit) == pair(30, 10)
}

test "a batch that's sent again shows the newer file's blanks and zeros" {
  ada_only = precinct("P1", "<batch id='A' method='mail'><votes candidate='Ada'>5</votes></batch>")
  with_zero = batch("A", 5, 0)
  expect rows(charts.precincts(audit_of([partial(0, with_zero), full(1, ada_only)])))
    == ["P1,reported,Ada,5,100.00"]

  audit = audit_of([partial(0, ada_only), partial(1, with_zero)])
  expect total_of(audit) == pair(5, 0) and audit.count(:repeat) == 1
}

const revised_late = "the batch has other figures than when it became part of a count"

test "a count isn't taken to include a version of a batch that was held" {
  (right, fixed) = (batch("A", 60, 85), count("P1", 60, 85))
  hold = each(
    [partial(0, right), partial(5, batch("A", 58, 85) + stated(60, 85))].list(),
    [partial(5, batch("A", 85, 60) + stated(60, 85))].list(),
    [partial(5, batch("A", 58, 85) + right)].list(),
  )

  audit = audit_of(hold + [full(10, fixed + each("", right)), partial(15, right + stated(60, 85))])
  expect total_of(audit) == pair(60, 85) and checks_of(audit) == []
  expect log_of(audit).count(line => line.contains(revised_late)) == 0
}

test "a batch that's revised along with its count is questioned once, and not in every file" {
  revised = count("P1", 62, 85) + batch("A", 62, 85)
  first = full(0, each("", count("P1", 60, 85)) + batch("A", 60, 85))
  audit = audit_of([first, full(5, revised), full(10, revised), full(15, revised)])
  expect log_of(audit)
    == ["21:05,P1,mail,A,contradiction,{revised_late},Ada 60 / Ben 85,Ada 62 / Ben 85"]
  expect total_of(audit) == pair(62, 85) and checks_of(audit) == []
}

// The county's system resets, and loses two batches.
const reset: List<Text> = [partial(0, batch("M-1", 60, 85) + batch("M-2", 30, 10)), full(10, "")]

test "a count includes the batches that were withdrawn before it" {
  restored = full(20, count("P1", 90, 95))
  audit = audit_of(reset + [restored, partial(30, batch("M-2", 30, 10))])
  expect total_of(audit) == pair(90, 95)
  expect summary_of(audit)
    == "3 new counts, 1 correction, 0 contradictions, 1 repeat. To check: 0 open, 1 to review."
}

test "a withdrawn batch that a count includes is judged against its last accepted figures" {
  withdrawal = each(
    [full(10, "")].list(),
    [full(10, batch("M-1", 60, 85))].list(),
    [partial(5, count("P1", 90, 95)), full(10, "")].list(),
    [partial(5, batch("M-2", 28, 10) + stated(90, 95)), full(10, "")].list(),
  )

  minute = each(20, 30)
  later = [partial(20, count("P1", 90, 95)), partial(minute, batch("M-2", 28, 10))]
  audit = audit_of(withdrawal + [reset[0]] + later.list())
  expect total_of(audit) == pair(90, 95)
  expect log_of(audit).last()
    == "21:{minute},P1,mail,M-2,contradiction,{revised_late},Ada 30 / Ben 10,Ada 28 / Ben 10"
}

test "a count includes a batch that was dropped before any version of it was accepted" {
  audit = audit_of([
    partial(0, batch("M-2", 30, 10) + batch("M-2", 31, 10)),
    full(10, each("", batch("M-1", 60, 85))),
    partial(20, count("P1", 90, 95)),
    partial(30, batch("M-2", each(30, 31), 10)),
  ])

  expect total_of(audit) == pair(90, 95) and audit.count(:repeat) == 1
}

test "a withdrawal that's held is no count, so it takes in no withdrawn batch" {
  held = [partial(20, batch("M-3", 5, 7)), full(30, stated(5, 7))]
  audit = audit_of(reset + held.list() + [partial(40, batch("M-2", 30, 10))])
  expect audit.count(:new_count) == 4 and audit.count(:repeat) == 0
}

const wiped_batches: List<Text> = [full(0, two_batches), full(10, stated(90, 105))]

test "after a held withdrawal of batches alone, one that's still left out stays held" {
  between = each(partial(15, ""), full(15, ""), partial(15, batch("M-1", 60, 85)))
  night = wiped_batches + [between, full(20, batch("M-1", 60, 85))]
  audit = audit_of(night)
  expect total_of(audit) == pair(60, 85) and audit.count(:correction) == 0
  expect checks_of(audit)[0]
    == "open,21:10,P1,mail,M-2,contradiction,a full snapshot no longer has this batch "
      + "(the county's totals disagree),Ada 30 / Ben 20,"
  expect checks_of(audit_of(night + [partial(30, stated(60, 85))])) == [
    "review,21:30,P1,mail,M-2,correction,newer totals agree with what was held,Ada 30 / Ben 20,",
  ]
}

test "a batch that was ruled out doesn't come back by way of a held withdrawal" {
  revised = batch("M-2", 28, 20)
  audit = audit_of([
    full(0, two_batches),
    partial(5, revised + stated(90, 105)),
    full(10, stated(90, 105)),
    partial(15, revised),
    full(20, batch("M-1", 60, 85) + revised),
  ])

  expect total_of(audit) == pair(60, 85)
}

test "a withdrawal isn't of batches alone once a count has come, even a held one" {
  fall = partial(5, count("P1", 9, 105) + stated(90, 105))
  audit = audit_of(wiped_batches + [fall, full(20, two_batches)])
  expect rows(charts.precincts(audit)) == ["P1,held,Ada,,", "P1,held,Ben,,"]
}
