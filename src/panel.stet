// What a manuscript's panel still lacks.

pub type PanelSize = Int where 1 <= it <= 10

// A referee who has agreed to review the manuscript.
pub data Reader { id: Text, expertise: List<Text> }

pub type Need = seats(PanelSize) | reader(subject: Text)

pub fn Need.is_served_by(self, expertise: [Text]) -> Bool {
  claim if self is :seats(_) { result }
  claim if self is :reader(subject) {
    result == any known in expertise { known == subject }
  }

  match self {
    :seats(_) => true
    :reader(subject) => expertise.has(subject)
  }
}

// The panel is complete when this is empty.
pub fn needs(size: PanelSize, subjects: [Text], readers: [Reader]) -> List<Need> {
  claim result.is_empty()
    == (readers.size >= size and every subject in subjects { is_read(subject, readers) })
  claim every subject: Text {
    result.has(:reader(subject)) == (subjects.has(subject) and not is_read(subject, readers))
  }

  claim every empty: PanelSize { result.has(:seats(empty)) == (readers.size + empty == size) }

  unread = subjects.filter(subject => not readers.any(reader => reader.expertise.has(subject)))
  var found = unread.map(subject => Need.reader(subject))
  if readers.size < size { found.push(:seats(size - readers.size)) }
  found
}

pub spec fn is_read(subject: Text, readers: [Reader]) -> Bool {
  any reader in readers { reader.expertise.has(subject) }
}
