// An editor accepts what was held.
import json
import ./decision { Decision }
import ./deciding { as_listed, decided, on_batch, on_count, on_race, refusal_of, run_with, runs }
import ./helpers {
  audit_of, batch, checks_of, count, full, log_of, maps_and_logs_of, pair, partial, stated,
  summary_of, tables_of, total_of, with_cy,
}

const good: Text = partial(0, count("P1", 60, 85))
const fall: Text = count("P1", 50, 85) + stated(60, 85)

test "an accepted count is one correction, however often it's sent, and the totals still differ" {
  night = [good, partial(10, fall), full(20, fall), partial(30, fall)]
  audit = decided(night, on_count("accept", each(10, 20, 30)))
  expect total_of(audit) == pair(50, 85)
  expect summary_of(audit)
    == "1 new count, 1 correction, 3 contradictions, 0 repeats. To check: 1 open, 0 to review."
  expect log_of(audit)[0]
    == "21:10,P1,mail,,correction,accepted by Jo,Ada 60 / Ben 85,Ada 50 / Ben 85"
}

test "a held batch or withdrawal can be accepted" {
  (held, row, total) = each(
    (partial(10, batch("B", 28, 20) + stated(90, 105)), on_batch("accept", 10, "B"), pair(88, 105)),
    (partial(10, batch("B", 0, 0) + stated(90, 105)), on_batch("accept", 10, "B"), pair(60, 85)),
    (
      partial(10, batch("C", 30, 20) + stated(90, 105)),
      on_batch("accept", 10, "C"),
      pair(120, 125),
    ),
    (full(10, batch("B", 30, 20) + stated(90, 105)), on_count("accept", 10), pair(30, 20)),
  )

  audit = decided([good, partial(5, batch("B", 30, 20)), held], row + on_race("dismiss", 10))
  expect total_of(audit) == total and checks_of(audit) == []
  expect audit.count(:new_count) == 2 and audit.count(:correction) == 1
}

test "a batch that's still left out after a held withdrawal of them all can be decided" {
  night = [
    full(0, batch("A", 60, 85) + batch("B", 30, 20)),
    full(10, stated(90, 105)),
    full(20, batch("A", 60, 85)),
  ]

  (action, total, corrections) =
    each(("accept", pair(60, 85), 1), ("reject", pair(90, 105), 0), ("dismiss", pair(60, 85), 0))
  audit = decided(night, on_batch(action, 10, "B") + on_race("dismiss", 10))
  expect total_of(audit) == total and checks_of(audit) == []
  expect audit.count(:correction) == corrections
}

test "accepting a batch's withdrawal reaches back to a late file in which it's held" {
  (left, both) = (batch("A", 60, 85), batch("A", 60, 85) + batch("B", 30, 20))
  night: List<Text> = [full(0, both), full(20, left)]
  earlier = runs(night, [as_listed(on_batch("accept", 20, "B"))]).decisions
  audit = run_with(night + [full(10, each(copy left, "") + stated(90, 105))], earlier).audit
  expect total_of(audit) == pair(60, 85) and audit.count(:correction) == 1
  expect not checks_of(audit).any(line => line.contains("P1"))
}

test "what the totals ruled out along with it stays held" {
  night = [
    partial(0, count("P1", 60, 85) + count("P2", 9, 9)),
    partial(10, count("P1", 50, 85) + count("P2", 8, 9) + stated(69, 94)),
  ]

  expect total_of(decided(night, on_count("accept", 10))) == pair(50, 85)
}

test "accepting one version rejects the others, even when they're sent again" {
  (chosen, other, row) = each(
    (count("P1", 66, 85), count("P1", 60, 85), on_count("accept", 10, "Ada 66 / Ben 85")),
    (batch("A", 66, 85), batch("A", 60, 85), on_batch("accept", 10, "A", "Ada 66 / Ben 85")),
  )

  audit = decided([full(10, chosen + other), full(20, chosen + other), full(30, other)], row)
  expect total_of(audit) == pair(66, 85)
  expect summary_of(audit)
    == "0 new counts, 1 correction, 3 contradictions, 0 repeats. To check: 0 open, 0 to review."
}

test "versions that differ only by a 0 can be told apart" {
  night = [partial(0, count("P1", 60, 85) + with_cy(count("P1", 60, 85), 0))]
  expect total_of(decided(night, on_count("accept", 0, "Ada 60 / Ben 85"))) == pair(60, 85)
}

test "accepting doesn't settle a later conflict, or different figures" {
  later = each(count("P1", 50, 85) + count("P1", 55, 85), count("P1", 40, 85) + stated(50, 85))
  audit = decided([good, partial(10, fall), partial(20, later)], on_count("accept", 10))
  expect total_of(audit).is_empty() and checks_of(audit)[0].starts_with("open,21:20,P1")
}

test "a version that arrives after an accept is listed alone, to be accepted or rejected" {
  row = on_count("accept", 10, "Ada 50 / Ben 85")
  night: List<Text> = [good, partial(10, fall + each("", count("P1", 40, 85)))]
  earlier = runs(night, [row + on_race("dismiss", 10)]).decisions
  all = night + [partial(10, count("P1", 50, 185))]
  waiting = runs(all, [row], earlier)
  expect waiting.decisions == earlier and total_of(waiting.audit).is_empty()
  expect checks_of(waiting.audit).filter(line => line.contains("P1")) == [
    "open,21:10,P1,mail,,contradiction,different figures were sent with the same time,"
      + "Ada 60 / Ben 85,Ada 50 / Ben 185",
  ]

  (action, total) = each(("accept", pair(50, 185)), ("reject", pair(50, 85)))
  audit = runs(all, [on_count(action, 10, "Ada 50 / Ben 185")], earlier).audit
  expect total_of(audit) == total and not checks_of(audit).any(line => line.contains("P1"))
}

test "an accept still rejects its other versions once a late file changes what it repeats" {
  other = count("P1", 40, 85)
  night: List<Text> = [good, partial(10, fall), partial(20, fall + other)]
  rows = [on_count("accept", 10), on_count("accept", 20, "Ada 50 / Ben 85")]
  late = each(partial(10, other), partial(-5, count("P1", 1, 1)).replace("Ada", "ADA"))
  audit = run_with(night + [late], runs(night, rows).decisions).audit
  expect total_of(audit).total() == 135
}

test "an accept from a desk that didn't keep its other versions rejects them all" {
  night: List<Text> = [good, partial(10, fall + count("P1", 40, 85))]
  earlier = runs(night, [on_count("accept", 10, "Ada 50 / Ben 85")]).decisions
  saved = json.encode(earlier).cut_text(",\"rivals\"").0 + "}]"
  expect total_of(run_with(night, json.decode_saved<List<Decision>>(saved)).audit) == pair(50, 85)
}

test "on a published figure it just dismisses" {
  held = each(partial(10, ""), partial(10, fall))
  published = each(count("P1", 50, 85) + stated(50, 85), count("P1", 40, 85))
  night = [good, held, partial(20, published)]
  expect tables_of(decided(night, on_count("accept", 20)))
    == tables_of(decided(night, on_count("dismiss", 20)))

  released = [good, partial(10, fall), partial(20, stated(50, 85))]
  audit = decided(released, on_count("accept", 20))
  expect checks_of(audit) == [] and maps_and_logs_of(audit) == maps_and_logs_of(audit_of(released))
}

test "an accepted release stays published if a late file takes its totals' agreement away" {
  night: List<Text> = [good, partial(10, fall), partial(20, stated(50, 85))]
  earlier = runs(night, [on_count("accept", 20)]).decisions
  expect total_of(run_with(night + [partial(15, count("P2", 1, 1))], earlier).audit) == pair(51, 86)
}

test "a change to a batch that an earlier count includes can't be accepted, and nor can totals" {
  start: List<Text> = [
    partial(0, batch("A", 60, 85)),
    partial(5, count("P1", 60, 85) + stated(1, 1)),
  ]
  night = start + [partial(10, each(batch("A", 58, 85), batch("A", 0, 0)))]
  expect refusal_of(night, on_batch("accept", 10, "A"))
    == "row 2 can't accept a change to a batch that an earlier count includes"
  expect refusal_of(night, on_batch("accept", 10, "A") + on_count("reject", 5)) == "taken"
  expect refusal_of(night, on_race("accept", 5))
    == "row 2 can't accept totals, which are never published"
}

test "a batch that's revised along with its count can be accepted" {
  night = [partial(0, batch("A", 60, 85)), partial(5, count("P1", 62, 85) + batch("A", 62, 85))]
  audit = decided(night, on_batch("accept", 5, "A"))
  expect total_of(audit) == pair(62, 85) and checks_of(audit) == []
  expect log_of(audit)
    == ["21:05,P1,mail,A,correction,accepted by Jo,Ada 60 / Ben 85,Ada 62 / Ben 85"]
}

test "an accepted batch is back on the list if a count that includes it arrives late" {
  night: List<Text> = [
    partial(0, batch("A", 60, 85)),
    partial(10, batch("A", 58, 85) + stated(60, 85)),
  ]
  earlier = runs(night, [on_batch("accept", 10, "A")]).decisions
  all = night + [partial(5, count("P1", 60, 85))]
  expect tables_of(run_with(all, earlier).audit) == tables_of(audit_of(all))
}
