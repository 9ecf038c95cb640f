// Draws two workplaces from parts that can be written in several ways, and checks that the running
// server takes those who work there for colleagues exactly when the parts are the same.
import server/scenarios { TestClient }
import ./support/scene

// The ways in one row are the same part, and those in different rows aren't.
const parts: List<List<Text>> = [
  ["e", "E", "é", "È", "e\u{301}", "ệ", "ę"],
  ["o", "ö", "ő", "ơ", "ø", "Ø", "ǿ"],
  ["l", "ľ", "ł", "Ł"],
  ["d", "ď", "đ", "Đ"],
  ["1", "\u{ff11}"],
  ["東"],
  // A mark counts on a letter that isn't Latin.
  ["и", "И"],
  ["й", "и\u{306}"],
  ["か"],
  ["が", "か\u{3099}"],
  ["क"],
  ["कु"],
]

const gaps =
  ",, ,\u{3000},-,\u{2013},. ,; , & ,',\u{2b9},\u{2ba},\u{2bf},\u{1a},/,(,・,«,+, | ".split(',')
    .map(gap => copy gap)

// Each u8 picks from what there is.
pub data Typing { way: u8, gap: u8 }
pub data Part { row: u8, by_author: Typing, by_referee: Typing }

// If there's an `other_row`, the referee's workplace starts with that part instead.
pub data Pair { first: Part, rest: [Part?; 4], other_row: u8? }
pub type Pairs = [Pair; 9]

fn Typing.typed(self, row: Int) -> Text {
  ways = parts[row % parts.size]
  gaps[@gap % gaps.size] + ways[@way % ways.size]
}

pub fn play(pairs: [Pair]) {
  chief = scene.log_in("chief")
  for turn, pair in pairs { pair.check(chief, turn) }
}

fn Pair.check(self, chief: TestClient, turn: Int) {
  referee_row = @other_row else @first.row
  var author_at = @first.by_author.typed(@first.row)
  var referee_at = @first.by_referee.typed(referee_row)
  for drawn in @rest {
    part = drawn else continue
    author_at.add(part.by_author.typed(part.row))
    referee_at.add(part.by_referee.typed(part.row))
  }

  // They take turns to come last: the manuscript, the author's move or the referee's.
  (author, referee, subject) = ("author{turn}", "referee{turn}", "subject{turn}")
  scene.enroll(chief, referee, [subject])
  scene.put_person(chief, author, if turn % 3 == 1 { "Lima" } else { author_at })
  scene.put_person(chief, referee, if turn % 3 == 2 { "Quito" } else { referee_at })
  id = scene.enter(chief, [author], [subject], 1)
  if turn % 3 == 1 { scene.put_person(chief, author, author_at) }
  if turn % 3 == 2 { scene.put_person(chief, referee, referee_at) }

  are_colleagues = referee_row % parts.size == @first.row % parts.size
  expect scene.at_stage(chief, id, "offered").is_empty() == are_colleagues
}
