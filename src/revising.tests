import ./deciding { as_listed, decided, on_count, on_race, record_of, refusal_of, run_with, runs }
import ./helpers { audit_of, count, full, pair, partial, stated, tables_of, total_of }

const good: Text = full(0, count("P1", 60, 85) + count("P2", 1, 1))
const fall: Text = count("P1", 50, 85) + stated(61, 86)
const held_twice: List<Text> = [good, partial(10, fall), partial(30, fall)]
const tied: List<Text> = [full(0, count("P1", 60, 85) + count("P1", 66, 85))]
const sixty = "Ada 60 / Ben 85"
const sixty_six = "Ada 66 / Ben 85"

test "a later decision on the same thing replaces the earlier" {
  minute = each(10, 30)
  last = runs(held_twice, [on_count("reject", 10), on_count("accept", minute)])
  expect tables_of(last.audit) == tables_of(decided(held_twice, on_count("accept", minute)))
  expect record_of(last.audit) == ["reject 21:10 no", "accept 21:{minute} yes"]

  back = runs(held_twice, [on_count("reject", 10)], last.decisions).audit
  expect total_of(back) == pair(61, 86) and record_of(back).last() == "reject 21:10 yes"
}

test "accepting another version replaces the first choice" {
  audit = runs(tied, [on_count("accept", 0, sixty), on_count("accept", 0, sixty_six)]).audit
  expect total_of(audit) == pair(66, 85)
    and record_of(audit) == ["accept 21:00 no", "accept 21:00 yes"]
}

test "a row can change its decision to or from a discard" {
  (first, second) = each(("discard", "reject"), ("reject", "discard"))
  earlier = on_count(first, 10) + if first == "discard" { on_race("discard", 10) } else { "" }
  audit = runs(held_twice, [earlier, on_count(second, 10)]).audit
  expect tables_of(audit) == tables_of(decided(held_twice, on_count(second, 10)))
  expect record_of(audit) == ["{first} 21:10 no", "{second} 21:10 yes"]
}

test "repeating a decision changes nothing" {
  action = each("accept", "reject", "dismiss", "discard")
  other = if action == "discard" { on_race(action, 10) } else { on_count(action, 30) }
  (row, again) = (on_count(action, 10), each(on_count(action, 10).replace("Jo", "Al"), other))
  audit = runs(held_twice, each([row + again].list(), [row, again].list())).audit
  expect tables_of(audit) == tables_of(decided(held_twice, row))
  expect record_of(audit) == ["{action} 21:10 yes"]
}

test "a repeat stands by itself once something different comes between" {
  earlier = runs(held_twice, [on_count("reject", 10), on_count("reject", 30)]).decisions
  audit = run_with(held_twice + [partial(20, count("P1", 70, 90))], earlier).audit
  expect total_of(audit) == pair(71, 91)
    and record_of(audit) == ["reject 21:10 yes", "reject 21:30 yes"]
}

test "a row can be repeated after its line has gone, or has gained a second version" {
  released: List<Text> = [good, partial(10, fall), partial(20, stated(51, 86))]
  row = on_count("reject", 20)
  expect record_of(runs(released, [row, row]).audit) == ["reject 21:20 yes"]
  first = on_count(each("reject", "discard"), 20)
  expect total_of(runs(released, [first, on_count("accept", 20)]).audit) == pair(51, 86)

  earlier = runs([full(20, count("P1", 700, 90))], [row]).decisions
  files = each(List<Text>(), [full(20, count("P1", 700, 90) + count("P1", 70, 90))].list())
  again = runs(files, [row], earlier)
  expect again.refusal == none and again.decisions == earlier
}

const wiped: List<Text> = [good, full(10, count("P2", 1, 1))]
const mended: List<Text> = wiped + [full(10, count("P1", 70, 95))]

test "once a withdrawal is gone, its old row changes nothing and a new one is refused" {
  action = each("accept", "reject", "dismiss")
  row = on_count(action, 10)
  earlier = runs(wiped, [row, each("", on_count("undo", 10))]).decisions
  again = runs(mended, [each(copy row, as_listed(row))], earlier)
  expect again.refusal == none and again.decisions == earlier

  nothing = "row 2 names nothing that was sent"
  other = on_count(if action == "reject" { "accept" } else { "reject" }, 10)
  expect runs(mended, [other], earlier).refusal == nothing
  expect refusal_of(mended, as_listed(row)) == nothing

  // The figures can still be named.
  expect total_of(runs(mended, [on_count("reject", 10, "Ada 70 / Ben 95")], earlier).audit)
    == pair(61, 86)
}

test "a withdrawal's row can still discard its time once it's gone, and undo that" {
  earlier = runs(wiped, [each("", on_count("reject", 10))]).decisions
  discarded = runs(mended, [as_listed(on_count("discard", 10))], earlier)
  expect total_of(discarded.audit) == pair(61, 86)
  undone = runs(mended, [as_listed(on_count("undo", 10))], discarded.decisions)
  expect total_of(undone.audit) == pair(71, 96)
}

test "a decision whose snapshot is taken back does nothing, until it returns" {
  earlier =
    runs(held_twice, [on_count(each("accept", "reject", "dismiss", "discard"), 10)]).decisions
  rest = [held_twice[0], held_twice[2]]
  audit = run_with(rest, earlier).audit
  expect tables_of(audit) == tables_of(audit_of(rest)) and record_of(audit)[0].ends_with(" no")
  expect record_of(run_with(held_twice, earlier).audit)[0].ends_with(" yes")
}

test "rows that disagree are refused" {
  (night, rows) = each(
    (held_twice, on_count("accept", 10) + on_count("reject", 10)),
    (held_twice, on_count("dismiss", 10) + on_count("reject", 30)),
    (held_twice, on_count("undo", 10) + on_count("reject", 30)),
    (held_twice, on_count("discard", 10) + on_count("dismiss", 10)),
    (held_twice, on_race("discard", 10) + on_count("accept", 10)),
    (tied, on_count("accept", 0, sixty) + on_count("accept", 0, sixty_six)),
  )

  expect refusal_of(night, rows) == "row 3 disagrees with row 2"
}

test "a file may accept one version and reject or dismiss the other" {
  rows = on_count("accept", 0, sixty_six) + on_count(each("reject", "dismiss"), 0, sixty)
  audit = decided(tied, rows)
  expect total_of(audit) == pair(66, 85) and audit.count(:contradiction) == 1
}

test "an undo ends the decision that the same row made, and can be repeated" {
  action = each("accept", "reject", "dismiss", "discard")
  undo = on_count("undo", 10)
  audit = runs(held_twice, [on_count(action, 10), undo, each("", undo)]).audit
  expect tables_of(audit) == tables_of(audit_of(held_twice))
  expect record_of(audit) == ["{action} 21:10 no", "undo 21:10 no"]
}

test "an undo doesn't bring back what was replaced or repeated" {
  (night, decisions, undo) = each(
    (held_twice, [on_count("reject", 10), on_count("accept", 30)], on_count("undo", 30)),
    (held_twice, [on_count("reject", 10), on_count("reject", 30)], on_count("undo", 10)),
    (held_twice, [on_count("discard", 10), on_race("discard", 10)], on_race("undo", 10)),
    (
      tied,
      [on_count("accept", 0, sixty), on_count("accept", 0, sixty_six)],
      on_count("undo", 0, sixty_six),
    ),
  )

  earlier = runs(night, decisions.list() + [undo]).decisions
  later = night + each(List<Text>(), [partial(20, count("P1", 70, 90))].list())
  expect tables_of(run_with(later, earlier).audit) == tables_of(audit_of(later))
}

test "a decision can be undone while its snapshot is taken back" {
  earlier = runs(held_twice, [on_count("reject", 10)]).decisions
  last = runs([good], [on_count("undo", 10, name: "p1"), on_count("undo", 10)], earlier)
  expect last.refusal == none
  expect tables_of(run_with(held_twice, last.decisions).audit) == tables_of(audit_of(held_twice))
}

test "an undo with no decision changes nothing, but has to name something" {
  audit = runs(held_twice, [on_race("discard", 10), on_count("undo", 10)]).audit
  expect record_of(audit) == ["discard 21:10 yes"]
  expect refusal_of(held_twice, on_count("undo", 5)) == "row 2 names nothing that was sent"
}
