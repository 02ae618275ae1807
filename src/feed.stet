// Reads a feed file's XML with Python's xml.etree.ElementTree. feed.py answers the port.
//
// Python only takes the document apart. Every value crosses as the text that the file had, or as ""
// for a missing attribute, and snapshot.stet decides what it means.

pub data Document {
  time: Text,
  kind: Text,
  contests: List<Contest>,
  empty_counties: List<Text>,  // the names of those that have no contest
}

pub data Contest { county: Text, name: Text, precincts: List<Precinct>, totals: List<Figures> }
pub data Precinct { name: Text, counts: List<Count>, batches: List<Batch> }
pub data Count { method: Text, reported: Text, figures: Figures }
pub data Batch { id: Text, method: Text, figures: Figures }

// The `<votes>` inside one element. Two flat lists cross faster than a record for each.
pub data Figures { candidates: List<Text>, numbers: List<Text> }
  where candidates.size == numbers.size

pub data Unreadable { reason: Text }

pub port Feed {
  parse(xml: [u8]) readonly -> Document fails Unreadable
}
