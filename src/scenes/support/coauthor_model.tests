// A plain model of who has written with whom. It uses none of the server's code. A removal only
// names a day, so this keeps each set of coauthorships that might be left, and goes by the largest.

pub type Pair = (Text, Text)  // The lesser id comes first.
pub data Coauthorship { pair: Pair, on: Text }

// Where one pair's coauthorships of one day may have come from. A source is a manuscript's id, or
// "" if an editor recorded it by hand. No removal can have been one of those that are `certain`.
data Sources { possible: List<List<Text>> = [[]], certain: List<Text> = [] }

fn Sources.count(self) -> Size { @possible.map(sources => sources.size).max() else 0 }

pub data Coauthorships { sources: Map<Coauthorship, Sources> = Map() }

pub fn pairs(people: [Text]) -> List<Pair> {
  people.flat_map(one => people.filter(other => one < other).map(other => (one, other)))
}

// One that counts twice is listed twice.
pub fn Coauthorships.list(self) -> List<Coauthorship> {
  @sources.keys().flat_map(it => List.filled(@sources[it].count(), it))
}

// Records one by hand, or for a manuscript that has come to list both people.
pub fn Coauthorships.record(edit self, pair: Pair, on: Str, manuscript: Str?) {
  edit known = @sources.get_or_insert(Coauthorship { pair, on }, Sources {})
  for edit sources in known.possible {
    if manuscript is some(id) { sources.push_unique(id) } else { sources.push("") }
  }

  if manuscript is some(id) { known.certain.push_unique(id) }
}

// `open` has that day's open manuscripts that list both people. Returns false, and removes nothing,
// if they would be left with no coauthorship at all.
pub fn Coauthorships.remove(edit self, mistake: Coauthorship, open: [Text]) -> Bool {
  edit known = @sources[mistake]
  count = known.count()
  if count == 1 and not open.is_empty() { return false }

  // The mistake isn't one of the open manuscripts, unless too few are left for them all. A
  // manuscript stays in doubt from then until it lists the pair anew.
  known.certain.retain(id => count > open.size and open.has(id))

  var left = Set<List<Text>>()
  for sources in known.possible {
    for at, source in sources {
      if not known.certain.has(source) { left.add((sources[..at] + sources[at + 1..]).sorted()) }
    }
  }

  known.possible = left.keys()
  true
}
