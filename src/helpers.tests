// What the tests of several modules share.
import time
import ./votes { Votes }

// Votes for two candidates, Ada and Ben.
pub fn pair(ada: Int, ben: Int) -> Votes {
  Votes { figures: Map.of_pairs([("Ada", ada), ("Ben", ben)]) }
}

// A time on election night, this many minutes after 21:00 UTC.
pub fn at(minute: Int) -> Moment {
  (time.parse("2020-11-03T21:00:00Z") else panic("that's a time")) + 1m * minute
}
