// Which spellings of a workplace or a subject count as the same.
import server/scenarios { Reply, TestClient }
import ./support/openings { with_journal, with_server }
import ./support/scene { at_stage, enroll, enter, log_in, put_person }

with scenarios

// Enters a manuscript by Zed, and returns its candidates, of whom Ann is the only one.
fn candidates_at(chief: TestClient, zed_at: Str, ann_at: Str) -> Reply {
  enroll(chief, "ann", ["bees"])
  put_person(chief, "ann", ann_at)
  put_person(chief, "zed", zed_at)
  chief.get("/manuscripts/{enter(chief, ["zed"], ["bees"], 1)}/candidates")
}

test "a colleague isn't asked because their workplace was typed or pasted another way" {
  (typed, pasted) = each(
    ("King's College London", "King\u{2019}s College London"),
    ("Wisconsin-Madison", "Wisconsin\u{2013}Madison"),
    ("University of Oslo", "University of Oslo\u{200b}"),
    ("istanbul teknik", "\u{130}stanbul Teknik"),
  )
  with_journal(chief => {
    enroll(chief, "ann", ["bees"])
    put_person(chief, "ann", typed)
    put_person(chief, "zed", pasted)
    expect at_stage(chief, enter(chief, ["zed"], ["bees"], 1), "offered").is_empty()
  })
}

test "workplaces match despite spaces, punctuation and accents, and keep their spellings" {
  (zed_at, ann_at, spelling) = each(
    ("Université Laval", "Universite Laval", "université laval"),
    ("Texas A&M", "Texas A & M", "texas a&m"),
    ("St. Mary's", "St Marys", "st. mary's"),
    ("Max-Planck-Institut", "Max Planck Institut", "max-planck-institut"),
    ("Tromsø", "Tromso", "tromsø"),
    ("Xi'an University", "Xi\u{2b9}an University", "xi'an university"),
    ("University of Hawai\u{2bd}i", "University of Hawaii", "university of hawai'i"),
    ("Universitas \u{2bf}Aisyiyah", "Universitas 'Aisyiyah", "universitas 'aisyiyah"),
    ("Oslo University", "Oslo University\u{1a}", "oslo university"),
    ("Acme™ Labs", "AcmeTM Labs", "acmetm labs"),
  )
  with_journal(chief => {
    shown = candidates_at(chief, zed_at, ann_at)
    expect shown.text_at("items.0.standing") == "conflict"
    expect shown.text_at("items.0.conflict.workplace") == spelling
    expect chief.get("/people/zed").text_at("workplaces.0") == spelling
  })
}

test "workplaces that differ in anything else don't match" {
  (zed_at, ann_at) = each(
    ("Paris 1", "Paris 11"),
    ("東京大学", "京都大学"),
    ("Zürich", "Zuerich"),
    ("?", "-"),
    ("Acme™ Labs", "Acme Labs"),
    ("Oslo", "\u{41e}slo"),
  )
  with_journal(chief => {
    expect candidates_at(chief, zed_at, ann_at).text_at("items.0.standing") == "offered"
  })
}

test "spaces, punctuation and accents count in subjects, unlike workplaces" {
  (known, wanted) = each(("C", "C++"), ("C", "C#"), ("pate", "pâté"), ("a bc", "ab c"))
  with_journal(chief => {
    enroll(chief, "ann", [known])
    expect at_stage(chief, enter(chief, ["zed"], [wanted], 1), "offered").is_empty()
  })
}

test "the style of a quote doesn't matter in a subject, but having one does" {
  (known, wanted, bare) = each(
    (`"dark" matter`, "«dark» matter", "dark matter"),
    ("'dark' energy", "‚dark‘ energy", "dark energy"),
  )
  with_journal(chief => {
    enroll(chief, "ann", [known])
    enroll(chief, "bo", [bare])
    expect at_stage(chief, enter(chief, ["zed"], [wanted], 1), "offered") == ["ann"]
  })
}

// ## Generated workplaces
//
// This draws two workplaces from parts that can be written in several ways, and checks that those
// who work there are taken for colleagues exactly when the parts are the same.

// The ways in one row are the same part, and those in different rows aren't.
const parts: List<List<Text>> = [
  ["e", "E", "é", "È", "e\u{301}", "ệ", "ę"],
  ["o", "ö", "ő", "ơ", "ø", "Ø", "ǿ"],
  ["l", "ľ", "ł", "Ł"],
  ["d", "ď", "đ", "Đ"],
  ["1", "\u{ff11}"],
  ["東"],
  // A mark counts on a letter that isn't Latin.
  ["и", "И"],
  ["й", "и\u{306}"],
  ["か"],
  ["が", "か\u{3099}"],
  ["क"],
  ["कु"],
]

const gaps =
  ",, ,\u{3000},-,\u{2013},. ,; , & ,',\u{2b9},\u{2ba},\u{2bf},\u{1a},/,(,・,«,+, | ".split(',')
    .map(gap => copy gap)

// Each u8 picks from what there is.
data Typing { way: u8, gap: u8 }
data Part { row: u8, by_author: Typing, by_referee: Typing }

// If there's an `other_row`, the referee's workplace starts with that part instead.
data Pair { first: Part, rest: [Part?; 4], other_row: u8? }

fn Typing.typed(self, row: Int) -> Text {
  ways = parts[row % parts.size]
  gaps[@gap % gaps.size] + ways[@way % ways.size]
}

fn Pair.check(self, chief: TestClient, turn: Int) {
  referee_row = @other_row else @first.row
  var author_at = @first.by_author.typed(@first.row)
  var referee_at = @first.by_referee.typed(referee_row)
  for drawn in @rest {
    part = drawn else continue
    author_at.add(part.by_author.typed(part.row))
    referee_at.add(part.by_referee.typed(part.row))
  }

  // They take turns to come last: the manuscript, the author's move or the referee's.
  (author, referee, subject) = ("author{turn}", "referee{turn}", "subject{turn}")
  enroll(chief, referee, [subject])
  put_person(chief, author, if turn % 3 == 1 { "Lima" } else { author_at })
  put_person(chief, referee, if turn % 3 == 2 { "Quito" } else { referee_at })
  id = enter(chief, [author], [subject], 1)
  if turn % 3 == 1 { put_person(chief, author, author_at) }
  if turn % 3 == 2 { put_person(chief, referee, referee_at) }

  are_colleagues = referee_row % parts.size == @first.row % parts.size
  expect at_stage(chief, id, "offered").is_empty() == are_colleagues
}

test "two people are colleagues exactly when their workplaces match" (pairs: [Pair; 9]) {
  set_time_limit(5m)
  with_server(() => {
    chief = log_in("chief")
    for turn, pair in pairs { pair.check(chief, turn) }
  })
}
