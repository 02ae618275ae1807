import ./archive { Archive }
import ./helpers { at, batch, count, full, pair, partial, with_cy }
import ./snapshot { Race }
import ./spelling { Spellings }

const place = Place { precinct: "P1", method: "mail" }
const race = Race { contest: "Mayor", county: "Alder" }

// The minutes at which P1's count, or this batch, repeats what it had at 21:05.
fn minutes_like(figures: Votes, files: [Text], id: Str = "", is_strict: Bool = false) -> List<Int> {
  var kept = Archive([Race { contest: "MAYOR", county: "alder" }]), spellings = Spellings.new()
  snapshots = files.map(xml => snapshot.parse(xml))
  for each_snapshot in snapshots { spellings.learn(each_snapshot) }
  kept.keep(snapshots)
  item = Item { place, part: if id == "" { :count } else { :batch(id) } }
  sendings = Timeline(kept.deliveries(race, spellings), [place]).sendings(item, _ => false)
  repeats_of(figures, at(5), sendings, is_strict).map(each => (each.time - at(0)).seconds() / 60)
}

const typo: Text = count("P1", 700, 90)

test "figures repeat before and after, as far as different ones" {
  files = [
    full(1, typo),
    full(2, count("P1", 60, 85)),
    partial(3, count("p1", 700, 90)),
    partial(4, count("P2", 1, 1)),
    full(5, typo),
    full(6, with_cy(typo, 0)),
    full(7, each("", count("P1", 70, 90))),
    full(8, typo),
  ]

  expect minutes_like(pair(700, 90), files) == [3, 5, 6]
  expect minutes_like(pair(60, 85), files) == []
}

test "for a count, a new or changed batch is something different" {
  (between, minutes) = each(
    (batch("A", 3, 1), [5, 7].list()),
    (batch("B", 0, 0) + batch("B", 3, 1, "P2"), [5, 7].list()),
    (batch("B", 3, 1), [5].list()),
    (batch("A", 4, 1), [5].list()),
    (batch("A", 0, 0), [5].list()),
  )

  files = [partial(5, typo + batch("A", 3, 1)), partial(6, between), full(7, typo)]
  expect minutes_like(pair(700, 90), files) == minutes
  expect minutes_like(pair(700, 90), [full(5, typo), full(6, typo + batch("A", 3, 1))]) == [5]
}

test "a batch is withdrawn by zeros and by full files, but not by a count" {
  files = [
    full(1, ""),
    partial(2, batch("A", 3, 1)),
    partial(4, batch("A", 0, 0)),
    full(5, batch("B", 1, 1)),
    full(6, typo),
    full(7, ""),
  ]

  expect minutes_like(Votes.withdrawal(), files, "A") == [4, 5, 7]
}

test "a full file withdraws only what there could have been" {
  expect minutes_like(Votes.withdrawal(), [full(5, count("P1", 0, 0))]) == []
  expect minutes_like(Votes.withdrawal(), [full(4, batch("A", 3, 1)), full(5, batch("A", 3, 1))])
    == []
  expect minutes_like(Votes.withdrawal(), [
    full(3, typo),
    full(4, batch("A", 3, 1)),
    full(5, ""),
    full(6, ""),
  ]) == [5, 6]
}

test "a new conflict can end the repeats" {
  both = typo + count("P1", 70, 90)
  files = [full(4, typo), full(5, both), full(6, both), full(7, typo + count("P1", 71, 90))]
  expect minutes_like(pair(700, 90), files) == [4, 5, 6, 7]
  expect minutes_like(pair(700, 90), files, is_strict: true) == [4, 5, 6]
}
