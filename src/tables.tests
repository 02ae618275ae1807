// What the model says that an editor should get, beside what the auditor writes.
import sim
import ./audit { Audit }
import ./charts
import ./choices { Choice, Choices, Verb }
import ./deciding
import ./model { Difference, Event, Kind, Model, is_proposal, model_of, model_with }
import ./nights {
  Figures, KnownRace, Section, Spot, added_up, amounts, candidates, describe, files_of, night_until,
  nothing, run, spots, up_to, wards,
}
import ./reports
import ./snapshot

fn time_cell(minute: Int) -> Text { "2020-11-03T21:{minute.zero_pad(2)}:00Z" }

fn race_cells(model: Model) -> Text { "{model.race.contest},{model.race.county}" }

fn share_cell(votes: Int, total: Int) -> Text {
  if total == 0 { return "" }
  share = (votes * 20_000 + total) / (total * 2)
  "{share / 100}.{(share % 100).zero_pad(2)}"
}

fn area_rows(model: Model, area: Str, figures: Figures) -> List<Text> {
  total = amounts(figures).sum()
  [0, 1, 2].filter(index => model.names.has(candidates[index])).map(index => {
    start = "{race_cells(model)},{area},{candidates[index]}"
    votes = figures[index] else return "{start},,"
    "{start},{votes},{share_cell(votes, total)}"
  })
}

fn leader_rows(model: Model, area: Str, figures: Figures) -> List<Text> {
  if area_rows(model, area, figures) == [] { return [] }
  start = "{race_cells(model)},{area}"
  if figures == nothing { return ["{start},,,,"] }
  votes = amounts(figures)
  ranked = [0, 1, 2].sorted_by(index => -votes[index])
  lead = votes[ranked[0]] - votes[ranked[1]]
  leader = if lead == 0 { "" } else { candidates[ranked[0]] }
  ["{start},{leader},{lead},{share_cell(lead, votes.sum())},{votes.sum()}"]
}

fn named_spots(model: Model) -> List<Spot> {
  spots.filter(spot => model.names.has(spot.ward) and model.names.has(spot.method))
}

fn status(model: Model, within: [Spot]) -> Text {
  if within.any(spot => model.is_held(spot)) { return "held" }
  reported = within.count(spot => model.shown(spot) != nothing)
  if reported == 0 {
    "not reported"
  } else if reported < within.size {
    "partial"
  } else {
    "reported"
  }
}

pub fn method_rows(model: Model) -> List<Text> {
  named_spots(model).flat_map(spot => {
    figures = model.shown(spot)
    last = model.events.last_where(event => event.spot == spot)
    as_of = if figures != nothing and last is some(event) { time_cell(event.minute) } else { "" }
    area_rows(model, "{spot.ward},{spot.method},{status(model, [spot])},{as_of}", figures)
  })
}

fn precinct_rows(model: Model, rows_of: fn(Model, Str, Figures) -> List<Text>) -> List<Text> {
  wards.filter(ward => model.names.has(ward)).flat_map(ward => {
    within = named_spots(model).filter(spot => spot.ward == ward)
    figures = added_up(within.map(spot => model.shown(spot)))
    rows_of(model, "{ward},{status(model, within)}", figures)
  })
}

fn county_rows(model: Model, rows_of: fn(Model, Str, Figures) -> List<Text>) -> List<Text> {
  named = wards.count(ward => model.names.has(ward))
  reporting =
    wards.count(ward => spots.any(spot => spot.ward == ward and model.shown(spot) != nothing))
  stated = if model.checked_at > model.agreed_at {
    "differ"
  } else if model.agreed_at >= max(model.changed_at, 0) {
    "agree"
  } else {
    "unchecked"
  }

  rows_of(model, "{named},{reporting},{stated}", model.sums())
}

fn problem(event: Event) -> Text {
  reason = match event.reason {
    :no_reason => panic("such an event has no line")
    :fell => "the count fell"
    :withdrawn =>
      "a full snapshot no longer has this {if event.id == "" { "count" } else { "batch" }}"
    :swapped(a, b) => "the columns for {candidates[a]} and {candidates[b]} are likely swapped"
    :traded(other) => "this method's column is likely swapped with {other}"
    :added_before => "likely a repeated batch: the same votes were added before"
    :conflict => "different figures were sent with the same time"
    :resent => "the batch was sent again and is counted once"
    :zeros => "the batch was sent with zeros"
    :zeros_too_late => "the batch was sent with zeros after a count included it"
    :revised => "the batch was sent again with other figures"
    :revised_late => "the batch has other figures than when it became part of a count"
    :came_back => "these figures were ruled out before"
    :released => "newer totals agree with what was held"
    :accepted => "accepted by Jo"
    :rejected => "rejected by Jo"
  }

  if event.is_ruled_out { "{reason} (the county's totals disagree)" } else { reason }
}

fn event_row(model: Model, event: Event) -> Text {
  about = "{event.spot.ward},{event.spot.method},{event.id}"
  verdict = "{event.kind.name.replace("_", " ")},{problem(event)}"
  figures = "{describe(event.was)},{describe(event.sent)}"
  "{time_cell(event.minute)},{race_cells(model)},{about},{verdict},{figures}"
}

fn difference_row(model: Model, found: Difference) -> Text {
  gaps = [0, 1, 2].filter_map(index => {
    gap = amounts(found.sums)[index] - amounts(found.stated)[index]
    if gap == 0 { return none }
    "{gap.abs()} {if gap > 0 { "more" } else { "fewer" }} for {candidates[index]}"
  })

  verdict = "contradiction,the precincts have {gaps.join(" and ")} than the county's totals"
  figures = "{describe(found.sums)},{describe(found.stated)}"
  "{time_cell(found.minute)},{race_cells(model)},,,,{verdict},{figures}"
}

fn log_rows(model: Model) -> List<Text> {
  logged =
    model.events.filter(event => event.kind is not :unchanged | :new_count) + model.rejections
  discards = model.minutes.filter(minute => model.choices.discards(minute)).map(minute => {
    problem = "everything sent at this time was discarded by Jo"
    "{time_cell(minute)},{race_cells(model)},,,,contradiction,{problem},,"
  })

  logged.map(event => event_row(model, event))
    + model.differences.map(found => difference_row(model, found))
    + discards
}

fn check_rows(model: Model) -> List<Text> {
  holds = model.held.filter(hold => not model.is_decided(hold)).map(hold => {
    "{if model.is_open(hold) { "open" } else { "review" }},{event_row(model, hold)}"
  })

  standing = model.differences.filter(
    found => found.minute == model.checked_at and not model.is_dismissed(found)
  )
  doubts = model.events.filter(
    event => is_proposal(event) and event.reason != :no_reason and not model.is_decided(event)
  )
  lines = holds
    + standing.map(found => "open,{difference_row(model, found)}")
    + doubts.map(event => "review,{event_row(model, event)}")
  lines.map(line => "{line},,,")
}

// How many new counts, corrections, contradictions and repeats came at this minute.
fn tally(model: Model, minute: Int) -> List<Int> {
  [Kind.new_count, :correction, :contradiction, :repeat].map(kind => {
    others = model.differences.count(found => found.minute == minute)
      + model.rejections.count(event => event.minute == minute)
      + if model.choices.discards(minute) { 1 } else { 0 }
    model.events.count(event => event.minute == minute and event.kind == kind)
      + if kind == :contradiction { others } else { 0 }
  })
}

fn snapshot_rows(model: Model) -> List<Text> {
  model.minutes.map(minute => {
    "{race_cells(model)},{time_cell(minute)},{tally(model, minute).map(n => "{n}").join(",")}"
  })
}

pub fn summary(models: [Model]) -> Text {
  checks = models.flat_map(check_rows)
  open = checks.count(row => row.starts_with("open,"))
  to_check = "To check: {open} open, {checks.size - open} to review.\n"
  last = models.flat_map(model => model.minutes).max() else return "No snapshots yet.\n{to_check}"
  nouns = ["new count", "correction", "contradiction", "repeat"]
  counted = [0, 1, 2, 3].map(index => {
    number = models.sum(model => model.minutes.sum(minute => tally(model, minute)[index]))
    "{number} {nouns[index]}{if number == 1 { "" } else { "s" }}"
  })

  decisions = models.sum(model => model.choices.list.size)
  decided = if decisions == 0 { "" } else { "Decisions: {decisions}.\n" }
  "As of {time_cell(last)}: {counted.join(", ")}.\n{to_check}{decided}"
}

pub fn exit_code(models: [Model]) -> Int {
  if models.flat_map(check_rows).any(row => row.starts_with("open,")) { 1 } else { 0 }
}

// The model doesn't order the lines of one time, or say where to look for swapped columns.
fn unordered(text: Str) -> List<Text> { body(text).map(line => without_hint(line)).sorted() }

fn without_hint(line: Str) -> Text {
  (start, rest) = line.cut_text(": look for swapped columns")
  hint = rest else return line
  "{start},{hint.cut(',').1 else panic("more cells follow")}"
}

pub fn body(text: Str) -> List<Text> { text.lines()[1..].map(line => copy line) }

// Prints the night if the rows differ.
fn compare(night: [Section], written: [Text], modeled: [Text]) {
  if written != modeled {
    for section in night { Console.print(nights.summarize(section)) }
  }

  expect written == modeled
}

fn compare_maps(night: [Section], audit: Audit, models: [Model]) {
  compare(night, body(charts.methods(audit)), models.flat_map(method_rows))
  for (text, modeled) in [
    (charts.precincts(audit), models.flat_map(model => precinct_rows(model, area_rows))),
    (charts.counties(audit), models.flat_map(model => county_rows(model, area_rows))),
    (charts.precinct_leaders(audit), models.flat_map(model => precinct_rows(model, leader_rows))),
    (charts.county_leaders(audit), models.flat_map(model => county_rows(model, leader_rows))),
  ] {
    compare(night, body(text), modeled)
  }
}

fn compare_verdicts(night: [Section], audit: Audit, models: [Model]) {
  checks = reports.Checks(audit, [])
  compare(night, unordered(reports.corrections(audit)), models.flat_map(log_rows).sorted())
  compare(night, unordered(checks.to_csv()), models.flat_map(check_rows).sorted())
  compare(night, body(reports.snapshots(audit)), models.flat_map(snapshot_rows))
  compare(night, [reports.summary(audit, checks)], [summary(models)])
}

// Some rules take several rare steps in a row to reach, so each run has many nights.
type Nights = Int where 20 <= it <= 30

fn compare_each_minute(whole: [Section]) {
  var audit = Audit.new(), models = KnownRace.all.map(race => Model { race })
  var night = List<Section>()
  for sections in whole.chunks_by(section => section.minute) {
    night.extend(sections)
    audit.apply(files_of(sections).map(xml => snapshot.parse(xml)))
    for edit model in models { model.read(sections) }
    compare_maps(night, audit, models)
    compare_verdicts(night, audit, models)
  }
}

test "every table and the summary are the model's, minute by minute" (count: Nights) {
  set_time_limit(120s)
  for _ in 0..count { compare_each_minute(night_until(10)) }
}

// Makes up a decision, usually on a line of the list, or else on anything that was sent.
fn any_choice(plain: Model, feed: Choices) -> Choice? {
  (verb, minute) =
    (sim.one_of([Verb.accept, :accept, :reject, :reject, :dismiss]), sim.one_of(plain.minutes))
  lines = plain.events.filter(event => event.reason != :no_reason) + plain.held + plain.held
  match Sim.below(10) {
    0 => Choice { verb: :discard, minute, sent_at: minute }
    1 if plain.differences != [] => {
      found = sim.one_of(plain.differences)
      Choice { verb: :dismiss, minute: found.minute, figures: found.stated, sent_at: found.minute }
    }
    2 | 3 | 4 => {
      (spot, id) = (sim.one_of(spots), sim.one_of(["", "", "A", "B", "C"]))
      figures = try feed.said(minute, spot, id).last()
      Choice { verb, minute, spot, id, figures, sent_at: minute }
    }
    _ if lines == [] => none
    _ => {
      line = sim.one_of(lines)
      was_sent = feed.said(line.minute, line.spot, line.id).has(line.sent)
      sent_at = if was_sent { line.minute } else { line.held_at else line.minute }
      Choice {
        verb,
        minute: line.minute,
        spot: line.spot,
        id: line.id,
        figures: line.sent,
        sent_at,
      }
    }
  }
}

// What happens to two decisions on one thing is left to other tests.
fn are_apart(one: Choice, other: Choice) -> Bool {
  if one.verb == :discard or other.verb == :discard {
    return one.minute != other.minute
      or [one, other].any(each => each.spot is not none and each.verb != :accept)
  }

  (one.spot, one.id) != (other.spot, other.id)
}

fn row_for(choice: Choice) -> Text {
  about = "{choice.spot?.ward else ""},{choice.spot?.method else ""},{choice.id}"
  "{choice.verb},Jo,{time_cell(choice.minute)},Mayor,Alder,{about},{describe(choice.figures)}\n"
}

fn compare_with_decisions(night: List<Section>) {
  (plain, files) = (model_of(night, :alder_mayor), files_of(night))
  var choices = Choices { night }
  for _ in 0..6 {
    choice = any_choice(plain, choices) else continue
    if choices.list.all(other => are_apart(choice, other)) { choices.list.push(choice) }
  }

  // Each change that can't be accepted is refused, and is then left out.
  loop {
    (rows, modeled) = (choices.list.map(row_for).join(""), model_with(choices))
    outcome = deciding.run_with(files, [], "{deciding.headings}\n{rows}")
    late = choices.list.find_where(choice => {
      choice.verb == :accept and modeled.events.any(event => {
        (event.minute, some(event.spot), event.id) == (choice.minute, choice.spot, choice.id)
          and event.reason is :revised_late | :zeros_too_late
      })
    })

    Console.print(rows)
    reason = "can't accept a change to a batch that an earlier count includes"
    compare(night, [outcome.refusal else ""], [late.map(at => "row {at + 2} {reason}") else ""])
    if late is some(at) {
      _ = choices.list.remove(at)
      continue
    }

    compare_maps(night, outcome.audit, [modeled])
    compare_verdicts(night, outcome.audit, [modeled])
    break
  }
}

test "with an editor's decisions, every table and the summary are the model's" (count: Nights) {
  set_time_limit(120s)
  for _ in 0..count / 2 {
    night = night_until(2 + Sim.below(8)).filter(section => section.race == :alder_mayor)
    if night != [] { compare_with_decisions(night) }
  }
}

test "where full files keep leaving out a place's batches, the tables are the model's" (
  count: Nights,
) {
  set_time_limit(120s)
  for _ in 0..count / 2 {
    night = nights.night_of_batches(3 + Sim.below(7))
    compare_each_minute(night)
    compare_with_decisions(night)
  }
}
