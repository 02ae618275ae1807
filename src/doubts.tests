import ./helpers {
  audit_of, batch, checks_csv, checks_of, columns, count, full, log_of, pair, partial, stated,
  total_of,
}

fn problems(files: [Text]) -> List<Text> { columns(checks_csv(audit_of(files)), "problem") }

const repeated = "likely a repeated batch: the same votes were added before"

test "swapped candidates are flagged, and published as they were sent" {
  night = [full(0, count("P1", 100, 20)), partial(5, count("P1", 25, 110))]
  expect problems(night) == ["the columns for Ada and Ben are likely swapped"]
  expect total_of(audit_of(night)) == pair(25, 110)
}

test "a change of lead isn't a swap, and nor is a fall that no swap explains" {
  first = full(0, count("P1", 100, 20))
  expect problems([first, partial(5, count("P1", 100, 300))]) == []
  expect problems([first, partial(5, count("P1", 19, 100))]) == ["the count fell"]
}

test "the swapped pair is found among three candidates" {
  before = Votes { figures: Map.of_pairs([("Ada", 100), ("Ben", 60), ("Cy", 5)]) }
  sent = Votes { figures: Map.of_pairs([("Ada", 6), ("Ben", 101), ("Cy", 110)]) }
  expect swap_behind_fall(before, sent) == ("Ada", "Cy")
}

test "voting methods that trade counts are flagged" {
  expect problems([
    full(0, count("P1", 100, 80) + count("P1", 7, 5, "day")),
    full(5, count("P1", 7, 5) + count("P1", 100, 80, "day")),
  ])
    == [
      "this method's column is likely swapped with day",
      "this method's column is likely swapped with mail",
    ]
}

test "a mismatch names the places where a swap would explain it" {
  counts = full(0, count("P1", 20, 100) + count("P2", 50, 45))
  difference = "the precincts have 80 fewer for Ada and 80 more for Ben than the county's totals"
  expect problems([counts, partial(5, stated(150, 65))])
    == ["{difference}: look for swapped columns in P1 (mail)"]
  expect problems([counts, partial(5, stated(145, 70))])[0].ends_with("in the whole county")
}

test "the same votes added twice are flagged, as counts or as batches" {
  first = each(count("P1", 40, 15), batch("A", 30, 10))
  again = each(count("P1", 70, 25), batch("B", 30, 10))
  night = [full(0, count("P1", 10, 5)), partial(1, first), partial(2, again)]
  expect problems(night) == [repeated]
  expect total_of(audit_of(night)) == pair(70, 25) and log_of(audit_of(night)) == []
}

test "a count that doubles is flagged, and so is the second of two like batches" {
  expect problems([full(0, count("P1", 6, 4)), full(1, count("P1", 12, 8))]) == [repeated]
  expect checks_of(audit_of([partial(0, batch("B", 6, 4) + batch("A", 6, 4))]))
    == ["review,21:00,P1,mail,B,new count,{repeated},,Ada 6 / Ben 4"]
}

test "a few votes can repeat by chance" {
  expect problems([full(0, count("P1", 5, 4)), full(1, count("P1", 10, 8))]) == []
}

test "a count that comes back after it was withdrawn isn't a repeat" {
  night = [full(0, count("P1", 60, 40)), full(1, ""), full(2, count("P1", 60, 40))]
  expect problems(night) == ["a full snapshot no longer has this count"]
}
