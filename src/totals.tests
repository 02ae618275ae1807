import ./charts
import ./helpers { audit_of, batch, checks_of, count, full, log_of, partial, rows, stated }

fn ada_row(files: [Text]) -> Text { rows(charts.counties(audit_of(files)))[0] }

test "totals that match the precincts are noted" {
  night = [full(0, count("P1", 1, 2) + count("P2", 2, 5) + stated(3, 7))]
  expect ada_row(night) == "2,2,agree,Ada,3,30.00"
  expect checks_of(audit_of(night)) == []
}

test "the precincts' sum is published, whatever the county states" {
  night = [full(0, count("P1", 30, 70) + stated(35, 68))]
  line = "21:00,,,,contradiction,the precincts have 5 fewer for Ada and 2 more for Ben"
    + " than the county's totals,Ada 30 / Ben 70,Ada 35 / Ben 68"
  expect ada_row(night) == "1,1,differ,Ada,30,30.00"
  expect log_of(audit_of(night)) == [line] and checks_of(audit_of(night)) == ["open,{line}"]
}

test "a mismatch stays open until newer totals agree" {
  wrong = full(0, count("P1", 3, 7) + stated(4, 7))
  expect ada_row([wrong, partial(5, count("P1", 4, 7))]) == "1,1,differ,Ada,4,36.36"
  mended = audit_of([wrong, partial(5, stated(3, 7))])
  expect checks_of(mended) == [] and log_of(mended).size == 1
}

test "totals aren't held against counts that came later" {
  first = full(0, count("P1", 3, 7) + stated(3, 7))
  expect ada_row([first, partial(5, count("P1", 3, 7))]) == "1,1,agree,Ada,3,30.00"
  expect ada_row([first, partial(5, count("P1", 7, 7))]) == "1,1,unchecked,Ada,7,50.00"
}

test "stated totals never stand in for precincts that haven't reported" {
  expect ada_row([full(0, count("P1", 0, 0) + stated(0, 0))]) == "1,0,agree,Ada,,"
  expect ada_row([full(0, count("P1", 0, 0) + stated(5, 0))]) == "1,0,differ,Ada,,"
}

test "of two statements with one time, the wrong one is reported" {
  night = [full(0, count("P1", 3, 7) + stated(3, 7)), partial(0, stated(3, 8))]
  expect checks_of(audit_of(night)).map(line => line.ends_with("Ada 3 / Ben 8")) == [true]
}

test "totals that agreed without a held place don't vouch for it when it comes back" {
  tied = count("P1", 7, 5) + count("P1", 8, 5) + count("P2", 1, 1) + stated(1, 1)
  (earlier, since, back) = each(
    (count("P1", 3, 1), "", partial(9, count("P1", 3, 1))),
    ("", batch("A", 3, 1) + stated(1, 1), full(9, batch("A", 3, 1) + count("P2", 1, 1))),
  )

  expect ada_row([partial(0, earlier), partial(5, tied), partial(6, since), back])
    == "2,2,unchecked,Ada,4,66.67"
}
