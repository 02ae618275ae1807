// An editor discards all that a race was sent at one time.
import ./charts
import ./deciding { decided, on_count, on_race, refusal_of, run_with, runs }
import ./helpers {
  audit_of, batch, checks_of, count, full, log_of, maps_of, pair, partial, precinct, rows, stated,
  tables_of, total_of,
}
import ./reports

const good: Text = full(0, count("P1", 60, 85) + precinct("P2") + stated(60, 85))
const wipe: Text = full(10, "")

test "a discarded file is one contradiction, and changes nothing on the maps" {
  bad = each(
    wipe,
    full(10, count("P1", 1, 1) + count("P1", 2, 2) + count("P3", 1, 1) + stated(9, 9)),
  )
  audit = decided([good, bad], each(on_count("discard", 10), on_race("discard", 10)))
  expect maps_of(audit) == maps_of(audit_of([good])) and checks_of(audit) == []
  expect log_of(audit)
    == ["21:10,,,,contradiction,everything sent at this time was discarded by Jo,,"]
  expect rows(reports.snapshots(audit))[1] == "2020-11-03T21:10:00Z,0,0,1,0"
}

test "the file's other races are still judged" {
  both = [good, wipe].map(xml => xml.replace("Alder", "Birch")).list() + [good, wipe]
  expect rows(charts.counties(decided(both, on_race("discard", 10))))
    == ["2,1,agree,Ada,60,41.38", "2,1,agree,Ben,85,58.62"]
}

test "a discard covers no other time, and has to name something" {
  expect total_of(decided([good, wipe, full(20, "")], on_race("discard", 10))).is_empty()
  row = each(
    on_race("discard", 5),
    on_count("discard", 10, name: "P9"),
    on_race("discard", 10, "Ada 1"),
  )
  expect refusal_of([good, wipe], row) == "row 2 names nothing that was sent"
}

test "a discarded file doesn't come between repeats" {
  typo = count("P1", 700, 90)
  night = [good, full(5, typo), each(wipe, full(10, typo + batch("A", 1, 1))), full(20, typo)]
  expect total_of(decided(night, on_count("reject", 5) + on_race("discard", 10))) == pair(60, 85)

  totals = [partial(5, stated(61, 85)), partial(10, stated(0, 0)), partial(20, stated(61, 85))]
  expect checks_of(decided(totals.list() + [good], on_race("dismiss", 5) + on_race("discard", 10)))
    == []
}

test "held figures can be accepted after the time of another accept of them is discarded" {
  fall = count("P1", 50, 85)
  night = [good, partial(10, fall + stated(60, 85)), partial(20, fall)]
  files = [on_count("accept", 20), on_race("discard", 20), on_count("accept", 10)]
  expect total_of(runs(night, files).audit) == pair(50, 85)
}

test "a discarded batch isn't added on top of a later count" {
  night = [
    partial(10, batch("A", 10, 5)),
    full(20, count("P1", 70, 90)),
    partial(30, batch("A", 10, 5)),
  ]
  expect total_of(decided(night, on_race("discard", 10))) == pair(70, 90)
}

test "a discard doesn't pass to a file that takes its snapshot's place" {
  earlier = runs([good, wipe], [on_race("discard", 10)]).decisions
  mended = [good, full(10, count("P1", 70, 90))]
  expect tables_of(run_with(mended, earlier).audit) == tables_of(audit_of(mended))
}
