// Figures by candidate, and the arithmetic on them.

// A candidate with no entry has no figure, which isn't the same as a figure of 0. So a place that
// hasn't reported has empty Votes. The figures in a difference can be negative.
pub data Votes { figures: Map<Text, Int> = Map() }

pub fn Votes.is_empty(self) -> Bool { @figures.is_empty() }

// What's taken to have been sent for a count or a batch that the county withdraws, by leaving it
// out of a full snapshot or by sending the batch with zeros. All that's really sent has figures.
pub fn Votes.withdrawal() -> Votes { Votes {} }

pub fn Votes.is_withdrawal(self) -> Bool { @is_empty() }

pub fn Votes.candidates(self) -> List<Text> { @figures.keys().sorted() }

// True of empty Votes too.
pub fn Votes.is_zero(self) -> Bool { @figures.all((_, figure) => figure == 0) }

// The candidate's figure as it would be published.
pub fn Votes.figure(self, candidate: Str) -> Int? { @figures.get(candidate) }

// What the candidate's figure adds to a sum.
pub fn Votes.amount(self, candidate: Str) -> Int { @figures.get(candidate) else 0 }

// The votes for all the candidates together.
pub fn Votes.total(self) -> Int { @figures.values().sum() }

pub fn Votes.add(edit self, other: Votes) {
  claim every name: Text {
    @amount(name) == (old self).amount(name) + other.amount(name)
  }

  claim every name: Text {
    @figures.has(name) == ((old @figures).has(name) or other.figures.has(name))
  }

  for candidate, figure in other.figures { @figures.get_or_insert(candidate, 0) += figure }
}

pub fn sum(parts: [Votes]) -> Votes {
  claim every name: Text { result.amount(name) == parts.sum(part => part.amount(name)) }
  claim every name: Text {
    result.figures.has(name) == parts.any(part => part.figures.has(name))
  }

  var total = Votes {}
  for part in parts { total.add(part) }
  total
}

// Candidates whose amounts are equal are left out.
pub fn Votes.minus(self, other: Votes) -> Votes {
  claim every name: Text { result.amount(name) == @amount(name) - other.amount(name) }

  var difference = copy self
  for candidate, figure in other.figures {
    difference.figures.get_or_insert(candidate, 0) -= figure
  }

  difference.figures.retain((_, figure) => figure != 0)
  difference
}

// The same figures, with two candidates' columns swapped.
pub fn Votes.exchanged(self, first: Str, second: Str) -> Votes {
  var swapped = copy self
  swapped.figures[first] = @amount(second)
  swapped.figures[second] = @amount(first)
  swapped
}

// Unlike ==, this takes a missing figure and a 0 to be the same.
pub fn Votes.has_same_amounts(self, other: Votes) -> Bool {
  claim result == every name: Text { @amount(name) == other.amount(name) }

  @figures.all((candidate, figure) => other.amount(candidate) == figure)
    and other.figures.all((candidate, figure) => @amount(candidate) == figure)
}

// The same amounts, except that a withdrawal isn't a count of zeros.
pub fn Votes.is_like(self, other: Votes) -> Bool {
  @has_same_amounts(other) and @is_empty() == other.is_empty()
}

// Whether any candidate has fewer votes than before.
pub fn Votes.fell_from(self, before: Votes) -> Bool {
  before.figures.any((candidate, figure) => @amount(candidate) < figure)
}

// As in "Ada 120 / Ben 45".
pub fn Votes.describe(self) -> Text {
  @candidates().map(candidate => "{candidate} {@figures[candidate]}").join(" / ")
}
