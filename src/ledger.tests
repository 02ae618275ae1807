import ./helpers { at, pair }

const mail = Place { precinct: "P1", method: "mail" }

test "totals add up the methods, and then the precincts" {
  var ledger = Ledger.new()
  ledger.record(mail, Entry { votes: pair(10, 0), as_of: at(0) })
  ledger.record(Place { ..mail, method: "day" }, Entry { votes: pair(5, 0), as_of: at(0) })
  ledger.record(Place { ..mail, precinct: "P2" }, Entry { votes: pair(1, 2), as_of: at(0) })
  expect ledger.precinct_total("P1") == pair(15, 0)
  expect ledger.county_total() == pair(16, 2)
}

test "a precinct that hasn't reported has no figures" {
  var ledger = Ledger.new()
  ledger.record(mail, Entry { votes: Votes {}, as_of: at(0) })
  expect ledger.precinct_total(each("P1", "P2")).is_empty()
  expect ledger.county_total().is_empty()
}

test "the newer entry stands, whichever is recorded first" {
  var entries = [
    Entry { votes: pair(90, 90), as_of: at(0) },
    Entry { votes: pair(1, 2), as_of: at(1) },
  ]
  if each(false, true) { entries.reverse() }
  var ledger = Ledger.new()
  for entry in entries { ledger.record(mail, entry) }
  expect ledger.county_total() == pair(1, 2)
}
