// What the model says that an editor should get, beside what the auditor writes.
import ./charts
import ./helpers { at }
import ./model { Event, Kind, Model, is_proposal, model_of }
import ./nights {
  Figures, KnownRace, Section, Spot, added_up, amounts, candidates, describe, night_until, nothing,
  run, spots, up_to, wards,
}
import ./reports

fn time_cell(minute: Int) -> Text { "2020-11-03T21:{minute.zero_pad(2)}:00Z" }

fn race_cells(model: Model) -> Text { "{model.race.contest},{model.race.county}" }

fn area_rows(model: Model, area: Str, figures: Figures) -> List<Text> {
  total = amounts(figures).sum()
  [0, 1, 2].filter(index => model.names.has(candidates[index])).map(index => {
    start = "{race_cells(model)},{area},{candidates[index]}"
    votes = figures[index] else return "{start},,"
    if total == 0 { return "{start},0," }
    share = (votes * 20_000 + total) / (total * 2)
    "{start},{votes},{share / 100}.{(share % 100).zero_pad(2)}"
  })
}

fn named_spots(model: Model) -> List<Spot> {
  spots.filter(spot => model.names.has(spot.ward) and model.names.has(spot.method))
}

fn status(model: Model, within: [Spot]) -> Text {
  if within.any(spot => model.is_held(spot)) { return "held" }
  reported = within.count(spot => model.shown(spot) != nothing)
  if reported == 0 {
    "not reported"
  } else if reported < within.size {
    "partial"
  } else {
    "reported"
  }
}

fn method_rows(model: Model) -> List<Text> {
  named_spots(model).flat_map(spot => {
    figures = model.shown(spot)
    last = model.events.last_where(event => event.spot == spot)
    as_of = if figures != nothing and last is some(event) { time_cell(event.minute) } else { "" }
    area_rows(model, "{spot.ward},{spot.method},{status(model, [spot])},{as_of}", figures)
  })
}

fn precinct_rows(model: Model) -> List<Text> {
  wards.filter(ward => model.names.has(ward)).flat_map(ward => {
    within = named_spots(model).filter(spot => spot.ward == ward)
    figures = added_up(within.map(spot => model.shown(spot)))
    area_rows(model, "{ward},{status(model, within)}", figures)
  })
}

fn county_rows(model: Model) -> List<Text> {
  named = wards.count(ward => model.names.has(ward))
  reporting =
    wards.count(ward => spots.any(spot => spot.ward == ward and model.shown(spot) != nothing))
  stated = if model.checked_at > model.agreed_at {
    "differ"
  } else if model.agreed_at >= max(model.changed_at, 0) {
    "agree"
  } else {
    "unchecked"
  }

  area_rows(model, "{named},{reporting},{stated}", model.sums())
}

fn body(text: Str) -> List<Text> { text.lines()[1..].map(line => copy line) }

type Length = Int where 2 <= it <= 9

// Prints the night if the rows differ.
fn compare(night: [Section], written: [Text], modeled: [Text]) {
  if written != modeled {
    for section in night { Console.print(nights.summarize(section)) }
  }

  expect written == modeled
}

test "the maps show what the model does, and hold back what it holds back" (length: Length) {
  whole = night_until(length)
  for minute in 0..length {
    night = up_to(whole, minute)
    (audit, models) = (run(night), KnownRace.all.map(race => model_of(night, race)))
    compare(night, body(charts.methods(audit)), models.flat_map(method_rows))
    compare(night, body(charts.precincts(audit)), models.flat_map(precinct_rows))
    compare(night, body(charts.counties(audit)), models.flat_map(county_rows))
  }
}
