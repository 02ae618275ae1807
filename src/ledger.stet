// The accepted counts of one contest in one county, and the totals that are published from them.
import ./votes { Votes }

pub data Place { precinct: Text, method: Text }

// What stood at a place as of a snapshot's time. The votes are empty if nothing was accepted.
pub data Entry { votes: Votes, as_of: Moment }

pub type Ledger { pub readonly precincts: Map<Text, Map<Text, Entry>> = Map() }
  // An entry is never lost, and only one from a newer snapshot replaces it.
  claim every method {
    every place: Place {
      if (old self).entry(place) is some(was) {
        @entry(place) is some(now) and (identical(now, was) or now.as_of > was.as_of)
      }
    }
  }

pub fn Ledger.new() -> Ledger { Ledger {} }

pub fn Ledger.entry(self, place: Place) -> read Entry? {
  (try @precincts.get(place.precinct)).get(place.method)
}

pub fn Ledger.votes_at(self, place: Place) -> Votes { (@entry(place) else return Votes {}).votes }

pub fn Ledger.record(edit self, place: Place, entry: Entry) {
  // The newer of the two entries stands, and no other place changes.
  claim if (old self).entry(place) is some(was) and was.as_of >= entry.as_of {
    identical(self, old self)
  } else {
    @entry(place) is some(now) and identical(now, entry)
  }

  claim every other: Place {
    other == place or identical(@entry(other), (old self).entry(other))
  }

  claim if not ((old self).entry(place) is some(was) and was.as_of >= entry.as_of) {
    every name: Text {
      @total(name)
        == (old self).total(name) + entry.votes.amount(name) - (old self).amount_at(place, name)
    }
  }

  if @entry(place) is some(standing) and standing.as_of >= entry.as_of { return }
  put_entry(edit @precincts.get_or_insert(place.precinct, Map()), place.method, entry)
}

fn put_entry(edit methods: Map<Text, Entry>, method: Text, entry: Entry) {
  claim every name: Text {
    accepted_in(methods, name)
      == accepted_in(old methods, name)
        + entry.votes.amount(name)
        - if (old methods).get(method) is some(was) { was.votes.amount(name) } else { 0 }
  }

  methods.put(method, entry)
}

// These say what ought to be published, in terms of the entries alone.
spec fn accepted_in(methods: Map<Text, Entry>, candidate: Text) -> Int {
  methods.values().sum(entry => entry.votes.figures.get(candidate) else 0)
}

spec fn is_reported_in(methods: Map<Text, Entry>, candidate: Text) -> Bool {
  methods.values().any(entry => entry.votes.figures.has(candidate))
}

pub spec fn Ledger.total(self, candidate: Text) -> Int {
  @precincts.values().sum(methods => accepted_in(methods, candidate))
}

// The county has stated totals, and each statement is exactly what's published.
pub spec fn Ledger.agrees_with(self, statements: [Votes]) -> Bool {
  not statements.is_empty() and every stated in statements {
    every name: Text { stated.amount(name) == @total(name) }
  }
}

pub spec fn Ledger.is_before(self, time: Moment) -> Bool {
  every place: Place {
    if @entry(place) is some(entry) { entry.as_of < time }
  }
}

pub spec fn Ledger.amount_at(self, place: Place, candidate: Text) -> Int {
  if @entry(place) is some(entry) { entry.votes.amount(candidate) } else { 0 }
}

fn sum_methods(methods: Map<Text, Entry>) -> Votes {
  claim every name: Text { result.amount(name) == accepted_in(methods, name) }
  claim every name: Text { result.figures.has(name) == is_reported_in(methods, name) }

  var total = Votes {}
  for _, entry in methods { total.add(entry.votes) }
  total
}

pub fn Ledger.precinct_total(self, precinct: Str) -> Votes {
  // A precinct's figure is the sum over its methods. With nothing accepted, there's no figure.
  claim every name: Text {
    if @precincts.get(precinct) is some(methods) and is_reported_in(methods, name) {
      result.figure(name) is some(figure) and figure == accepted_in(methods, name)
    } else {
      result.figure(name) is none
    }
  }

  sum_methods(@precincts.get(precinct) else return Votes {})
}

pub fn Ledger.county_total(self) -> Votes {
  // The county's figure is the sum over its precincts. With nothing accepted, there's no figure.
  claim every name: Text {
    if @precincts.values().any(methods => is_reported_in(methods, name)) {
      result.figure(name) is some(figure)
        and figure == @precincts.values().sum(methods => accepted_in(methods, name))
    } else {
      result.figure(name) is none
    }
  }

  claim every name: Text { result.amount(name) == @total(name) }

  votes.sum(@precincts.map((_, methods) => sum_methods(methods)))
}
