import ./helpers { audit_of, columns, count, full, partial, precinct, rows, stated }

test "the three tables agree, and leave blank what hasn't reported" {
  audit = audit_of([
    full(0, count("P2", 0, 0) + count("P1", 20, 10) + count("P3", 1, 0)),
    partial(5, count("P1", 30, 40, "day")),
  ])

  expect counties(audit) == """
    contest,county,precincts,precincts_reporting,stated_totals,candidate,votes,percent
    Mayor,Alder,3,2,unchecked,Ada,51,50.50
    Mayor,Alder,3,2,unchecked,Ben,50,49.50

    """
  expect rows(precincts(audit)) == [
    "P1,reported,Ada,50,50.00",
    "P1,reported,Ben,50,50.00",
    "P2,not reported,Ada,,",
    "P2,not reported,Ben,,",
    "P3,partial,Ada,1,100.00",
    "P3,partial,Ben,0,0.00",
  ]
  expect rows(methods(audit)).filter(row => row.contains("Ada")) == [
    "P1,day,reported,2020-11-03T21:05:00Z,Ada,30,42.86",
    "P1,mail,reported,2020-11-03T21:00:00Z,Ada,20,66.67",
    "P2,day,not reported,,Ada,,",
    "P2,mail,not reported,,Ada,,",
    "P3,day,not reported,,Ada,,",
    "P3,mail,reported,2020-11-03T21:00:00Z,Ada,1,100.00",
  ]
}

test "a county with nothing reported has no total" {
  expect rows(counties(audit_of([full(0, count("P1", 0, 0))])))
    == ["1,0,unchecked,Ada,,", "1,0,unchecked,Ben,,"]
}

test "a true zero is shown, and a candidate with no figure is blank" {
  zero = "<count method='mail' reported='true'><votes candidate='Ada'>0</votes></count>"
  audit = audit_of([full(0, precinct("P1", zero) + count("P2", 0, 0))])
  expect rows(precincts(audit))[..2] == ["P1,reported,Ada,0,", "P1,reported,Ben,,"]
}

test "a full snapshot replaces the race, and a partial one only what it counts" {
  first = full(0, count("P1", 1, 2) + count("P2", 10, 20))
  later = count("P1", 3, 4) + count("P2", 0, 0)
  expect rows(counties(audit_of([first, partial(5, later)])))[0] == "2,2,unchecked,Ada,13,35.14"
  expect rows(counties(audit_of([first, full(5, later)])))[0] == "2,1,unchecked,Ada,3,42.86"
  expect rows(counties(audit_of([first, full(5, count("P9", 3, 4))])))[0]
    == "1,1,unchecked,Ada,3,42.86"
}

test "races are kept apart, and sorted" {
  mayor = full(0, count("P1", 1, 3))
  audit = audit_of([
    mayor.replace("Alder", "Birch"),
    mayor,
    full(5, count("P1", 9, 1)).replace("Mayor", "Clerk"),
  ])

  expect counties(audit).lines().filter(row => row.contains("Ada")) == [
    "Clerk,Alder,1,1,unchecked,Ada,9,90.00",
    "Mayor,Alder,1,1,unchecked,Ada,1,25.00",
    "Mayor,Birch,1,1,unchecked,Ada,1,25.00",
  ]
}

test "a name can't break a row, or run as a formula" {
  audit = audit_of([full(0, count("Ward 1, East", 1, 1) + count("=1+1", 1, 1))])
  names = columns(precincts(audit), "precinct")
  expect names == ["'=1+1", "'=1+1", "Ward 1, East", "Ward 1, East"]
}

test "the leaders' tables have a row for each area, with blanks where nothing is accepted" {
  true_zeros = count("P4", 0, 0).replace("<count", "<count reported='true'")
  conflict = count("P5", 1, 2) + count("P5", 2, 1)
  audit = audit_of([
    full(0, count("P3", 7, 7) + count("P2", 0, 0) + count("P1", 20, 10) + true_zeros + conflict),
  ])

  expect county_leaders(audit) == """
    contest,county,precincts,precincts_reporting,stated_totals,leader,lead,lead_percent,total
    Mayor,Alder,5,3,unchecked,Ada,10,22.73,44

    """
  expect precinct_leaders(audit) == """
    contest,county,precinct,status,leader,lead,lead_percent,total
    Mayor,Alder,P1,reported,Ada,10,33.33,30
    Mayor,Alder,P2,not reported,,,,
    Mayor,Alder,P3,reported,,0,0.00,14
    Mayor,Alder,P4,reported,,0,,0
    Mayor,Alder,P5,held,,,,

    """
}

test "a county with nothing reported has no lead, even if it states totals" {
  audit = audit_of([full(0, precinct("P1") + stated(5, 3))])
  expect rows(county_leaders(audit)) == ["1,0,differ,,,,"]
}

test "a race with no candidates is in none of the tables" {
  audit = audit_of([full(0, precinct("P1"))])
  expect rows(counties(audit)) == [] and rows(county_leaders(audit)) == []
  expect rows(precincts(audit)) == [] and rows(precinct_leaders(audit)) == []
}

test "the lead's percentage comes from the votes, and not from the rounded shares" {
  // The shares are 66.67 and 33.33.
  audit = audit_of([full(0, count("P1", 2, 1))])
  expect rows(precinct_leaders(audit)) == ["P1,reported,Ada,1,33.33,3"]
}

test "the largest figures still give an exact lead" {
  most = 4_294_967_295
  audit = audit_of([full(0, count("P1", most, most) + count("P2", most - 1, most))])
  expect rows(county_leaders(audit)) == ["2,2,unchecked,Ben,1,0.00,17179869179"]
}

test "a leader's name is written as in the other tables" {
  (name, cell) = each(("=1+1", "'=1+1"), ("Lovelace, Ada", "Lovelace, Ada"))
  audit = audit_of([full(0, count("P1", 2, 1).replace("Ada", name))])
  expect columns(county_leaders(audit), "leader") == [cell]
  expect columns(precinct_leaders(audit), "leader") == [cell]
}
