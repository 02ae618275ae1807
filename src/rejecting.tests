// An editor rejects a count, a batch or a withdrawal.
import ./audit { Audit }
import ./charts
import ./deciding { decided, on_batch, on_count, on_race, refusal_of }
import ./helpers {
  batch, brief, checks_of, columns, count, full, held_fall, log_of, pair, partial, rows, stated,
  summary_of, total_of, with_cy,
}

const good: Text = full(0, count("P1", 60, 85) + stated(60, 85))
const typo: Text = count("P1", 700, 90)

fn as_of(audit: Audit) -> Text { columns(brief(charts.methods(audit)), "as_of")[0] }

test "a rejected count leaves the last accepted figures, whatever the totals say" {
  sent = typo + each("", stated(700, 90))
  audit = decided([good, each(full(10, sent), partial(10, sent))], on_count("reject", 10))
  expect total_of(audit) == pair(60, 85) and as_of(audit) == "21:00"
  expect log_of(audit)[0]
    == "21:10,P1,mail,,contradiction,rejected by Jo,Ada 60 / Ben 85,Ada 700 / Ben 90"
  expect checks_of(audit).size == if sent == typo { 0 } else { 1 }
  expect charts.counties(audit).contains(if sent == typo { ",agree," } else { ",differ," })
}

test "a rejected first count leaves its precinct unreported" {
  expect rows(charts.precincts(decided([full(0, typo)], on_count("reject", 0))))
    == ["P1,not reported,Ada,,", "P1,not reported,Ben,,"]
}

test "each sending of rejected figures is one contradiction, before or after" {
  night = [good, full(10, typo), partial(20, typo), full(30, typo)]
  audit = decided(night, on_count("reject", each(10, 20, 30)))
  expect total_of(audit) == pair(60, 85)
  expect summary_of(audit)
    == "1 new count, 0 corrections, 3 contradictions, 0 repeats. To check: 0 open, 0 to review."
  later = night.list() + [full(40, count("P1", 70, 90)), full(50, typo)]
  expect total_of(decided(later, on_count("reject", 10))) == pair(700, 90)
}

test "the batches that come with a rejected count are set aside, but were still sent" {
  night: List<Text> = [good, full(10, typo + batch("A", 10, 5))]
  rejected = on_count("reject", 10)
  expect total_of(decided(night, rejected)) == pair(60, 85)
  again = partial(30, batch("A", 10, 5))
  expect total_of(decided(night + [again], rejected)) == pair(70, 90)
  expect total_of(decided(night + [full(20, count("P1", 70, 90)), again], rejected)) == pair(70, 90)
}

test "rejecting a withdrawal keeps the place as it was" {
  listed = each("", batch("A", 10, 5), batch("B", 60, 85))
  night = [good, partial(5, batch("A", 10, 5)), full(10, listed), full(20, listed)]
  audit = decided(night, on_count("reject", 10))
  expect total_of(audit) == pair(70, 90) and as_of(audit) == "21:05" and checks_of(audit) == []
  expect audit.count(:contradiction) == 2
}

test "a rejected batch keeps its last accepted figures, even in a full file" {
  wrong = batch("A", 700, 90)
  audit = decided(
    [full(0, batch("A", 60, 85)), each(full(10, wrong), partial(10, wrong)), full(20, wrong)],
    on_batch("reject", 10, "A"),
  )

  expect total_of(audit) == pair(60, 85) and as_of(audit) == "21:00" and checks_of(audit) == []
  expect audit.count(:contradiction) == 2
}

test "a rejected batch outlasts the withdrawal of the count that included it" {
  night = [
    partial(0, count("P1", 90, 105) + batch("A", 60, 85) + batch("B", 30, 20)),
    full(10, batch("A", 700, 90) + batch("B", 30, 20) + each("", stated(90, 105))),
  ]

  expect total_of(decided(night, on_batch("reject", 10, "A"))) == pair(90, 105)
}

test "a batch's withdrawal can be rejected" {
  left_out = each(full(10, batch("A", 60, 85)), partial(10, batch("B", 0, 0)))
  night = [
    partial(0, batch("A", 60, 85) + batch("B", 30, 20)),
    left_out,
    full(20, batch("A", 60, 85)),
  ]
  audit = decided(night, on_batch("reject", 10, "B"))
  expect total_of(audit) == pair(90, 105) and checks_of(audit) == []
}

test "rejecting a batch can't take its votes out of a count" {
  night = [
    partial(0, batch("A", 700, 90)),
    full(each(0, 10), count("P1", 760, 175)),
    partial(20, batch("A", 70, 90)),
  ]

  expect total_of(decided(night, on_batch("reject", 0, "A"))) == pair(760, 175)
}

test "totals don't release rejected figures, and a release can be rejected" {
  audit = decided(held_fall + [partial(20, stated(50, 85))], on_count("reject", each(10, 20)))
  expect total_of(audit) == pair(60, 85) and audit.count(:correction) == 0
}

test "a hold on what's rejected is never released, and doesn't stand in the way of others" {
  falls = count("P1", 50, 85) + count("P2", 8, 9) + stated(69, 94)
  night: List<Text> = [
    partial(0, count("P1", 60, 85) + count("P2", 9, 9)),
    partial(10, falls),
    partial(20, count("P1", 50, 85) + batch("A", 1, 1)),
  ]

  rejected = on_count("reject", 20) + each("", on_race("discard", 20))
  expect total_of(decided(night + [partial(30, stated(58, 94))], rejected)).is_empty()
  expect total_of(decided(night + [partial(30, stated(8, 9))], rejected)) == pair(8, 9)
}

test "a rejection doesn't end an older hold" {
  audit = decided(held_fall + [full(20, typo)], on_count("reject", 20))
  expect total_of(audit).is_empty() and checks_of(audit)[0].starts_with("open,21:10,P1")

  tied = partial(0, batch("A", 3, 1) + batch("A", 4, 1))
  left =
    decided([tied, full(10, batch("A", 700, 90) + batch("B", 1, 1))], on_batch("reject", 10, "A"))
  expect total_of(left) == pair(1, 1) and checks_of(left).size == 2
}

test "a candidate whose only votes are held keeps a row when their withdrawal is rejected" {
  (start, held) = each(
    (count("P1", 60, 85), with_cy(count("P1", 50, 85) + stated(60, 85), 7)),
    (batch("A", 60, 85), with_cy(batch("A", 50, 85), 7) + stated(60, 85)),
  )

  released = partial(30, with_cy(stated(50, 85), 7))
  night: List<Text> = [partial(0, start), partial(10, held), full(20, "")]
  for (files, cy) in [(night, ",Cy,,"), (night + [released], ",Cy,7,4.93")] {
    expect rows(charts.precincts(decided(files, on_count("reject", 20)))).last()?.ends_with(cy)
      == true
  }
}

test "the version that's left of a conflict is judged as usual" {
  night = [good, partial(10, typo), partial(20, typo + count("P1", 70, 90))]
  audit = decided(night, on_count("reject", each(10, 20), "Ada 700 / Ben 90"))
  expect total_of(audit) == pair(70, 90) and checks_of(audit) == []
}

test "totals can't be rejected" {
  expect refusal_of([good], on_race("reject", 0))
    == "row 2 can't reject totals, which are never published"
}
