// Keeps what was sent for the races that decisions name, since a decision reaches back in time. The
// rest of the night is never in memory at once.
import bytes
import unicode
import ./snapshot { Race, Returns, Snapshot }
import ./spelling { Spellings }

// All that the snapshots of one time say about a race, and their names in received/.
pub data Delivery { time: Moment, files: Set<Text>, news: Returns }

// Encoded returns take a tenth of the memory.
data Clipping { time: Moment, file_name: Text, encoded: List<u8> }

pub type Archive { by_race: Map<Race, List<Clipping>> }

fn key_of(race: Race) -> Race {
  Race { contest: unicode.name_key(race.contest), county: unicode.name_key(race.county) }
}

pub fn Archive.new(races: [Race]) -> Archive {
  Archive { by_race: Map.of(races, race => (key_of(race), List<Clipping>())) }
}

// Snapshots have to come oldest first.
pub fn Archive.keep(edit self, snapshots: [Snapshot]) {
  if @by_race.is_empty() { return }
  for each_snapshot in snapshots {
    for returns in each_snapshot.returns {
      edit clippings = @by_race.get(key_of(returns.race)) else continue
      clippings.push(Clipping {
        time: each_snapshot.time,
        file_name: each_snapshot.file_name,
        encoded: bytes.encode(returns),
      })
    }
  }
}

pub fn Archive.deliveries(self, race: Race, spellings: Spellings) -> List<Delivery> {
  clippings = @by_race.get(key_of(race)) else panic("each race that's named is kept")
  clippings.chunks_by(clipping => clipping.time).map(group => {
    var news = Returns { race, is_full: false }
    for clipping in group {
      var returns = bytes.try_decode<Returns>(clipping.encoded) else panic("it was just encoded")
      spellings.respell_returns(edit returns)
      news.merge(returns)
    }

    Delivery { time: group[0].time, files: Set.of(group.map(each => copy each.file_name)), news }
  })
}
