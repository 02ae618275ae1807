// Lets a county's own totals decide whether a doubtful change is a contradiction.
//
// Totals often run ahead of the precincts, or behind. So a mismatch only counts against a change if
// the suspected mistake accounts for it to the last vote.
import ./change { Change }
import ./doubts
import ./settling { only_verdicts_differ }
import ./votes { Votes }

// `excess` is how far the sums would be above the stated totals, were all the changes accepted.
pub fn rule_out(edit changes: [Change], excess: Votes) {
  require not excess.is_zero()

  // A figure is never mended, only held back.
  claim only_verdicts_differ(changes, old changes)

  doubtful = indexes_where(changes, each_change => not suspected_excess(each_change).is_zero())
  if votes.sum(doubtful.map(index => suspected_excess(changes[index]))).has_same_amounts(excess) {
    for index in doubtful { changes[index].rule_out() }

    return
  }

  // If several changes could each be the one at fault, none is blamed.
  culprits = doubtful.filter(index => suspected_excess(changes[index]).has_same_amounts(excess))
  if culprits is [index] { changes[index].rule_out() }
  if not culprits.is_empty() { return }

  [index] =
    indexes_where(changes, each_change => hidden_swap(each_change, excess) is not none) else return
  (first, second) = hidden_swap(changes[index], excess) else panic("it was just found")
  changes[index].issue = :swapped_candidates(first, second)
  changes[index].rule_out()
}

// How many votes too many the change brings, if its issue really is a mistake.
fn suspected_excess(proposed: Change) -> Votes {
  claim (proposed.is_proposal() and proposed.issue is not none) or result.is_zero()

  if not proposed.is_proposal() { return Votes {} }
  match proposed.issue else return Votes {} {
    :fell | :withdrawn | :batch_withdrawn | :batch_cancelled => {
      difference = proposed.sent.minus(proposed.before)
      Votes { figures: difference.figures.filter((_, amount) => amount < 0) }
    }
    :swapped_candidates(first, second) =>
      proposed.sent.minus(proposed.sent.exchanged(first, second))
    :same_increase | :batch_revised | :ruled_out_before => proposed.sent.minus(proposed.before)
    :swapped_methods(_) | :conflict | :batch_resent | :released(_) => Votes {}
    :batch_revised_late | :batch_cancelled_late | :accepted(_) | :rejected(_) => Votes {}
  }
}

// A swap in which no figure fell, as in a first report, shows only in the totals.
fn hidden_swap(proposed: Change, excess: Votes) -> (Text, Text)? {
  claim proposed.is_proposal() or result is none

  if proposed.verdict != :new_count { return none }
  (first, second) = try doubts.swap_behind_excess(proposed.sent, excess)
  if proposed.sent.exchanged(first, second).fell_from(proposed.before) { return none }
  (first, second)
}

fn indexes_where(changes: [Change], is_wanted: fn(Change) -> Bool) -> List<Int> {
  claim every index in result { 0 <= index < changes.size and is_wanted(changes[index]) }

  var indexes = List<Int>()
  for index, each_change in changes {
    if is_wanted(each_change) { indexes.push(index) }
  }

  indexes
}
