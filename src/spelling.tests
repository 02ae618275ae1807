// Which names are the same, and how they're spelled in what's published.
import ./charts
import ./helpers {
  audit_of, batch, count, full, log_of, partial, precinct, rows, stated, summary_of,
}

const nothing_to_check = "To check: 0 open, 0 to review."

test "a count whose place is in other capitals replaces the older one" {
  audit = audit_of([
    partial(10, count("HARBOR", 70, 90, "Mail") + stated(70, 90)),
    partial(0, count("Harbor", 60, 85)),
  ])

  expect rows(charts.counties(audit)) == ["1,1,agree,Ada,70,43.75", "1,1,agree,Ben,90,56.25"]
  expect rows(charts.methods(audit))[0].starts_with("Harbor,mail,")
  expect summary_of(audit)
    == "2 new counts, 0 corrections, 0 contradictions, 0 repeats. {nothing_to_check}"
}

fn renamed(xml: Str, ada: Str, ben: Str = "Ben") -> Text {
  xml.replace("Ada", ada).replace("Ben", ben)
}

test "a race and its candidates are the same in other capitals, or another Unicode form" {
  again =
    renamed(batch("M-1", 60, 85), "PEN\u{303}A", "BEN") + renamed(stated(60, 85), "peña", "ben")
  audit = audit_of([
    partial(0, renamed(batch("M-1", 60, 85), "Peña")),
    partial(10, again).replace("Alder", "ALDER").replace("Mayor", "MAYOR"),
  ])

  expect rows(charts.counties(audit)) == ["1,1,agree,Ben,85,58.62", "1,1,agree,Peña,60,41.38"]
  expect log_of(audit)[0].ends_with(",Ben 85 / Peña 60,Ben 85 / Peña 60")
  expect summary_of(audit)
    == "1 new count, 0 corrections, 0 contradictions, 1 repeat. {nothing_to_check}"
}

test "an accent makes another name, and a capital makes another batch" {
  totals = renamed(stated(60, 90), "Peña")
    .replace("</totals>", "<votes candidate='Pena'>40</votes></totals>")
  audit = audit_of([
    partial(0, renamed(batch("M-1", 60, 85), "Peña")),
    partial(10, renamed(batch("m-1", 40, 5), "Pena") + totals),
  ])

  expect rows(charts.counties(audit))
    == ["1,1,agree,Ben,90,47.37", "1,1,agree,Pena,40,21.05", "1,1,agree,Peña,60,31.58"]
  expect summary_of(audit)
    == "2 new counts, 0 corrections, 0 contradictions, 0 repeats. {nothing_to_check}"
}

test "a spelling is the oldest snapshot's, even if that had no votes for it" {
  audit = audit_of([
    full(0, "").cut_text("<county").0 + "<county name='alder'/><county/></results>",
    full(5, precinct("harbor")),
    full(10, ""),
    full(15, count("Harbor", 60, 85)),
  ])

  expect rows(charts.precincts(audit))[0] == "Mayor,alder,harbor,reported,Ada,60,41.38"
}
