// A plain model of the papers that two people wrote on one day. A removal only names the day, so
// this keeps each set of papers that might be left, and goes by the largest.

// A paper is a manuscript's id, or "" if it was recorded by hand.
pub data Tally { possible: List<List<Text>> = [[]], certain: List<Text> = [] }

fn Tally.count(self) -> Int { @possible.map(papers => Int(papers.size)).max() else 0 }

// Records a paper by hand, or a manuscript that has come to list both people. Returns whether that
// makes one more.
pub fn Tally.record(edit self, manuscript: Str?) -> Bool {
  before = @count()
  for edit papers in @possible {
    if manuscript is some(id) { papers.push_unique(id) } else { papers.push("") }
  }

  if manuscript is some(id) { @certain.push_unique(id) }
  @count() > before
}

// `open` has the day's open manuscripts that list both people. The paper isn't one of those, unless
// too few are left for them all. A manuscript stays in doubt from then until it lists them anew.
pub fn Tally.remove(edit self, open: [Text]) {
  has_enough = @count() > open.size
  @certain.retain(id => has_enough and open.has(id))

  var left = Set<List<Text>>()
  for papers in @possible {
    for at, paper in papers {
      if not @certain.has(paper) { left.add((papers[..at] + papers[at + 1..]).sorted()) }
    }
  }

  @possible = left.keys()
}
