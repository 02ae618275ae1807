// How batches and counts combine at one place.
import ./charts
import ./helpers {
  audit_of, batch, checks_of, count, full, log_of, pair, partial, precinct, rows, stated, total_of,
}

test "a batch adds to the count, and the next count replaces both" {
  night = [full(0, count("P1", 10, 5)), partial(1, batch("A", 3, 1) + batch("B", 0, 2))]
  expect total_of(audit_of(night)) == pair(13, 8)
  audit = audit_of(night.list() + [partial(2, count("P1", 14, 8))])
  expect total_of(audit) == pair(14, 8) and log_of(audit) == []
}

test "a batch that's sent again is counted once" {
  between = each("", count("P1", 3, 1))
  audit =
    audit_of([partial(1, batch("A", 3, 1)), partial(2, between), partial(3, batch("A", 3, 1))])
  expect total_of(audit) == pair(3, 1) and checks_of(audit) == []
  expect log_of(audit) == [
    "21:03,P1,mail,A,repeat,the batch was sent again and is counted once,Ada 3 / Ben 1,Ada 3 / Ben 1",
  ]
}

test "one id can be used in several precincts" {
  expect total_of(audit_of([partial(1, batch("A", 3, 1) + batch("A", 3, 1, "P2"))])) == pair(6, 2)
}

test "a count includes the batches that have its time" {
  both = partial(1, batch("A", 3, 1) + count("P1", 10, 5))
  expect total_of(audit_of([both, partial(2, each("", batch("A", 3, 1)))])) == pair(10, 5)
}

test "a batch of zeros doesn't make a precinct report" {
  expect total_of(audit_of([partial(1, batch("A", 0, 0))])).is_empty()
}

test "a newer version of a batch replaces the older one" {
  audit = audit_of([partial(1, batch("A", 3, 1)), partial(2, batch("A", 2, 1))])
  expect total_of(audit) == pair(2, 1)
  expect checks_of(audit)[0].starts_with("review,21:02,P1,mail,A,correction,")
}

test "a batch can't be revised once a count includes it" {
  night = [partial(1, batch("A", 3, 1)), full(2, count("P1", 9, 9)), partial(3, batch("A", 4, 1))]
  expect total_of(audit_of(night)) == pair(9, 9)
  expect checks_of(audit_of(night))[0].starts_with("open,21:03,P1,mail,A,contradiction,")
  expect checks_of(audit_of(night.list() + [partial(4, stated(9, 9))]))[0].starts_with("review,")
  expect checks_of(audit_of(night.list() + [full(4, count("P1", 10, 9))])) == []
}

test "two versions of a batch with one time are both left out" {
  night: List<Text> = [
    full(0, count("P1", 10, 5)),
    partial(1, batch("A", 3, 1)),
    partial(1, batch("A", 4, 1)),
  ]

  expect total_of(audit_of(night)) == pair(10, 5) and checks_of(audit_of(night)).size == 2
  settled = audit_of(night + [partial(2, batch("A", 4, 1))])
  expect total_of(settled) == pair(14, 6) and checks_of(settled) == []

  // A count that comes first already has the batch in it.
  late = audit_of(night + [full(2, count("P1", 14, 6)), partial(3, batch("A", 4, 1))])
  expect total_of(late) == pair(14, 6)
}

test "a withdrawn batch can be sent again" {
  night = [partial(1, batch("A", 3, 1)), full(2, ""), partial(3, batch("A", 3, 1))]
  expect total_of(audit_of(night)) == pair(3, 1)
}

test "a full snapshot of batches keeps every candidate who has votes" {
  ada_only = precinct("P1", "<batch id='A' method='mail'><votes candidate='Ada'>5</votes></batch>")
  audit = audit_of([full(0, count("P1", 10, 5)), full(1, ada_only)])
  expect rows(charts.precincts(audit)) == ["P1,reported,Ada,15,75.00", "P1,reported,Ben,5,25.00"]
}

test "the order of two versions that a count covers doesn't matter" {
  (one, other) = (partial(0, batch("A", 0, 10)), partial(0, batch("A", 10, 0)))
  rest: List<Text> = [partial(0, count("P1", 0, 10)), partial(1, batch("A", 0, 10))]
  expect log_of(audit_of(rest + [one, other])) == log_of(audit_of(rest + [other, one]))
}

test "a batch that a full snapshot lists as we have it isn't counted or logged" {
  listed = each("", count("P1", 3, 1)) + batch("A", 3, 1)
  night: List<Text> = [
    partial(1, batch("A", 3, 1) + stated(3, 1)),
    full(2, listed),
    full(3, listed),
  ]
  audit = audit_of(night)
  expect total_of(audit) == pair(3, 1) and log_of(audit) == []
  expect audit.count(:new_count) == 1 and audit.count(:repeat) == 0
  expect audit_of(night + [partial(4, batch("A", 3, 1))]).count(:repeat) == 1
}
