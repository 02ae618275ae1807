// Recognizes the usual mistakes in a feed. None of these is certain, so none changes a figure.
import ./change { Change }
import ./settling { only_verdicts_differ }
import ./votes { Votes }

// Fewer votes than this match by chance too often to mean anything.
const min_telling_votes = 10

// Returns two candidates whose exchange would mean that no figure fell.
pub fn swap_behind_fall(before: Votes, sent: Votes) -> (Text, Text)? {
  fallen = try before.candidates().first_where(name => sent.amount(name) < before.amount(name))
  if not sent.figures.has(fallen) { return none }
  partners = sent.candidates().filter(name => not sent.exchanged(fallen, name).fell_from(before))
  partner = try partners.min_by(name => sent.amount(name))
  (min(fallen, partner), max(fallen, partner))
}

// Returns two candidates whose exchange in `figures` would take away exactly this excess.
pub fn swap_behind_excess(figures: Votes, excess: Votes) -> (Text, Text)? {
  [first, second] = excess.candidates() else return none
  margin = figures.amount(first) - figures.amount(second)
  is_match = margin == excess.amount(first) and margin == -excess.amount(second)
  if is_match and margin.abs() >= min_telling_votes { (first, second) } else { none }
}

pub fn is_same_increase(increase: Votes, earlier: Votes) -> Bool {
  increase.has_same_amounts(earlier) and increase.total() >= min_telling_votes
}

// Finds the voting methods in a precinct that have traded counts exactly.
pub fn mark_swapped_methods(edit changes: [Change]) {
  claim only_verdicts_differ(changes, old changes)

  // A guess holds nothing back.
  claim every at in 0..changes.size {
    (changes[at].verdict is :contradiction) == ((old changes)[at].verdict is :contradiction)
  }

  var by_precinct = Map<Text, List<Int>>()
  for index, each_change in changes {
    invariant every _, indexes in by_precinct {
      every at in indexes { 0 <= at < changes.size and changes[at].is_proposal() }
    }

    if each_change.part is :count and each_change.is_proposal() {
      by_precinct.get_or_insert(each_change.place.precinct, []).push(index)
    }
  }

  for _, indexes in by_precinct {
    invariant only_verdicts_differ(changes, old changes)

    for index in indexes {
      invariant only_verdicts_differ(changes, old changes)

      partner = indexes.first_where(other => is_trade(changes[index], changes[other])) else continue
      changes[index].issue = :swapped_methods(changes[partner].place.method)
      changes[index].verdict = :correction
    }
  }
}

fn is_trade(one: Change, other: Change) -> Bool {
  one.sent == other.before and other.sent == one.before
}
