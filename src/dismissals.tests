import ./audit { Audit }
import ./deciding { as_listed, decided, on_batch, on_count, on_race, refusal_of, run_with, runs }
import ./helpers {
  audit_of, batch, brief, checks_csv, checks_of, columns, count, full, held_fall, maps_and_logs_of,
  pair, partial, stated, tables_of, total_of,
}

fn starts(audit: Audit) -> List<Text> { columns(brief(checks_csv(audit)), "state,time,precinct") }

test "a dismissed line leaves the list, and no other table changes" {
  audit = decided(held_fall, on_count("dismiss", 10))
  expect starts(audit) == ["open,21:10,"]
  expect maps_and_logs_of(audit) == maps_and_logs_of(audit_of(held_fall))
  expect checks_of(decided(held_fall, on_count("dismiss", 10) + on_race("dismiss", 10))) == []
}

test "a dismissal covers the same figures, until something different comes" {
  again = partial(30, count("P1", 50, 85))
  expect starts(decided(held_fall + [again], on_count("dismiss", each(10, 30)))) == ["open,21:10,"]
  between = partial(20, each(count("P1", 60, 85), batch("A", 1, 1)))
  expect starts(decided(held_fall + [between, again], on_count("dismiss", 10)))
    == ["open,21:30,P1", "open,21:10,"]
}

test "a dismissal doesn't hide a later conflict" {
  night = held_fall + [partial(20, count("P1", 50, 85) + count("P1", 55, 85))]
  expect checks_of(decided(night, on_count("dismiss", 10))) == checks_of(audit_of(night))
}

test "dismissed totals cover later ones while they differ by the same amounts" {
  start: List<Text> = [partial(0, count("P1", 60, 85) + stated(65, 85))]
  last = partial(20, count("P1", 70, 90) + stated(75, 90))
  expect checks_of(decided(start + [last], on_race("dismiss", 0))) == []
  between = partial(10, each(stated(60, 85), stated(66, 85)))
  expect starts(decided(start + [between, last], on_race("dismiss", 0))) == ["open,21:20,"]
}

test "the line for a release or a withdrawal can be named, though nothing was sent" {
  expect checks_of(decided(held_fall + [partial(20, stated(50, 85))], on_count("dismiss", 20)))
    == []
  night = [partial(0, batch("A", 3, 1) + batch("B", 2, 2)), full(5, batch("A", 3, 1)), full(9, "")]
  expect starts(decided(night, on_batch("dismiss", 5, "B"))) == ["review,21:09,P1"]
  expect starts(decided(night, on_count("dismiss", 9))) == ["review,21:05,P1"]
}

test "the line for a withdrawal's release doesn't name the rejected figures of its time" {
  night = [
    full(0, batch("A", 10, 40) + batch("B", 20, 20) + stated(30, 60)),
    full(10, batch("A", 10, 40) + stated(30, 60)),
    partial(20, batch("B", 200, 20) + stated(10, 40)),
  ]

  on_release = as_listed(on_batch(each("dismiss", "accept"), 20, "B"))
  audit = runs(night, [on_batch("reject", 20, "B", "Ada 200 / Ben 20"), on_release]).audit
  expect total_of(audit) == pair(10, 40) and checks_of(audit) == []
}

test "a row has to name one thing" {
  row = each(
    on_count("dismiss", 5),
    on_count("dismiss", 10, name: "P2"),
    on_count("dismiss", 10, "Ada 60 / Ben 85"),
    on_count("dismiss", 10).replace("mail", ""),
    on_count("dismiss", 10).replace("Alder", "Birch"),
    on_batch("dismiss", 10, "A"),
    on_race("dismiss", 0),
  )

  last = runs(held_fall, [on_count("dismiss", 10) + row])
  expect last.refusal == "row 3 names nothing that was sent" and last.decisions == []
  tied = [partial(0, count("P1", 60, 85) + count("P1", 66, 85))]
  expect refusal_of(tied, on_count("dismiss", 0))
    == "row 2 names several versions, so sent has to choose one"
  expect checks_of(decided(tied, on_count("dismiss", 0, "Ada 60 / Ben 85"))).size == 1
}

test "a decision keeps its hold when an older snapshot changes the spellings" {
  earlier = runs(held_fall, [on_count("dismiss", 10, "ADA 50 / ben 85", "p1")]).decisions
  older = partial(-5, count("p1", 1, 1)).replace("Ada", "ada").replace("Alder", "ALDER")
  expect checks_of(run_with(held_fall + [older], earlier).audit).size == 1
}
