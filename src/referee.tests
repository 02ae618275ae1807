import ./audit { Audit }
import ./charts
import ./helpers {
  audit_of, batch, checks_of, count, full, log_of, pair, partial, rows, stated, total_of,
}

// Audits a night that starts with P1 at 100 to 20, and P2 at 50 to 50.
fn after(files: [Text]) -> Audit {
  audit_of(files.list() + [full(0, count("P1", 100, 20) + count("P2", 50, 50))])
}

fn held(files: [Text]) -> List<Text> {
  rows(charts.precincts(after(files)))
    .filter(row => row.ends_with(",held,Ada,,"))
    .map(row => copy row[..2])
}

test "a fall is a correction if the totals fell too, and a contradiction if they didn't" {
  expect total_of(after([partial(1, count("P1", 10, 25) + stated(60, 75))])) == pair(60, 75)

  night = after([partial(1, count("P1", 10, 25) + stated(150, 75))])
  expect total_of(night) == pair(50, 50)
  expect checks_of(night)[0]
    == "open,21:01,P1,mail,,contradiction,the count fell (the county's totals disagree),"
      + "Ada 100 / Ben 20,Ada 10 / Ben 25"
}

test "each kind of mistake is held when it accounts for the mismatch" {
  expect held([full(1, count("P2", 50, 50) + stated(150, 70))]) == ["P1"]
  expect held([partial(1, count("P1", 25, 110) + stated(160, 75))]) == ["P1"]
  expect held([partial(1, count("P1", 200, 40) + stated(150, 70))]) == ["P1"]
}

test "a swap in a first report is found by the totals, and isn't mended" {
  night = [partial(1, count("P3", 10, 70) + count("P4", 8, 9) + stated(228, 89))]
  expect held(night) == ["P3"] and total_of(after(night)) == pair(158, 79)
  expect log_of(after(night))[0].contains("the columns for Ada and Ben are likely swapped")
}

test "a repeated batch is left out, and the place is still published" {
  night: List<Text> = [
    partial(1, batch("A", 30, 10)),
    partial(2, batch("B", 30, 10) + stated(180, 80)),
  ]
  expect total_of(after(night)) == pair(180, 80)
  expect checks_of(after(night)).map(row => row.starts_with("review,21:02,P1,mail,B,contradiction"))
    == [true]
  expect total_of(after(night + [partial(3, batch("B", 30, 10))])) == pair(180, 80)
  expect total_of(after(night + [partial(3, batch("B", 30, 10) + stated(210, 90))]))
    == pair(210, 90)
}

test "several mistakes are held together, or one is picked out" {
  falls = count("P1", 90, 20) + count("P2", 50, 47)
  expect held([partial(1, falls + stated(150, 70))]) == ["P1", "P2"]
  expect held([partial(1, falls + stated(140, 70))]) == ["P2"]
}

test "nothing is held on a guess" {
  expect held([partial(1, count("P1", 90, 20) + stated(151, 70))]) == []
  expect held([partial(1, count("P1", 90, 20) + count("P2", 40, 50) + stated(140, 70))]) == []
  expect held([partial(1, count("P3", 10, 70) + count("P4", 20, 80) + stated(240, 160))]) == []
  expect held([partial(1, count("P1", 90, 20) + stated(150, 70) + stated(140, 70))]) == []

  // Exchanging these would make Ada's count fall, so the totals are more likely at fault.
  expect held([partial(1, count("P1", 110, 25) + stated(75, 160))]) == []
}

test "a hold outlasts the same figures, and ends with other figures or totals that agree" {
  wrong = partial(1, count("P3", 10, 70) + stated(220, 80))
  expect held([wrong, partial(2, count("P3", 10, 70) + each("", stated(1, 1)))]) == ["P3"]
  expect held([wrong, partial(2, batch("A", 1, 1, "P3"))]) == ["P3"]
  expect total_of(after([wrong, partial(2, count("P3", 70, 10))])) == pair(220, 80)
  expect checks_of(after([wrong, partial(2, count("P3", 10, 70) + stated(160, 140))])) == []
}
