// Figures by candidate, and the arithmetic on them.

// A candidate with no entry has no figure, which isn't the same as a figure of 0. So a place that
// hasn't reported has empty Votes. The figures in a difference can be negative.
pub data Votes { figures: Map<Text, Int> = Map() }

pub fn Votes.is_empty(self) -> Bool { @figures.is_empty() }

// True of empty Votes too.
pub fn Votes.is_zero(self) -> Bool { @figures.all((_, figure) => figure == 0) }

// The candidate's figure as it would be published.
pub fn Votes.figure(self, candidate: Str) -> Int? { @figures.get(candidate) }

// What the candidate's figure adds to a sum.
pub fn Votes.amount(self, candidate: Str) -> Int { @figures.get(candidate) else 0 }

// The votes for all the candidates together.
pub fn Votes.total(self) -> Int { @figures.values().sum() }

pub fn Votes.add(edit self, other: Votes) {
  claim every name: Text {
    @amount(name) == (old self).amount(name) + other.amount(name)
  }

  claim every name: Text {
    @figures.has(name) == ((old @figures).has(name) or other.figures.has(name))
  }

  for candidate, figure in other.figures { @figures.get_or_insert(candidate, 0) += figure }
}

pub fn sum(parts: [Votes]) -> Votes {
  claim every name: Text { result.amount(name) == parts.sum(part => part.amount(name)) }
  claim every name: Text {
    result.figures.has(name) == parts.any(part => part.figures.has(name))
  }

  var total = Votes {}
  for part in parts { total.add(part) }
  total
}

// Whether any candidate has fewer votes than before.
pub fn Votes.fell_from(self, before: Votes) -> Bool {
  before.figures.any((candidate, figure) => @amount(candidate) < figure)
}

// As in "Ada 120 / Ben 45".
pub fn Votes.describe(self) -> Text {
  @figures.keys().sorted().map(candidate => "{candidate} {@figures[candidate]}").join(" / ")
}
