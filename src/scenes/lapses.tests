// Draws conflicts for two referees who have reported, and lets the days pass with no request that
// writes. Seconds after each midnight, exactly those who would still add something have an offer.
import server/scenarios { TestClient, kill, start, wait }
import ./support/scene

const subjects: List<Text> = ["ants", "bees"]

pub type Day = Int where 0 <= it < 5

// For each author, the last day on which a paper with them is recent, counting from 2027-03-01.
pub data Ties { with_zed: Day?, with_yan: Day?, is_colleague: Bool }

// The first of the `ties` is for the reader of ants, and the second for that of bees.
pub data Story { ties: [Ties; 2], has_two_seats: Bool, is_down_at_end_of: Day? }

fn Ties.hold_on(self, day: Int) -> Bool {
  @is_colleague or [@with_zed, @with_yan].any(last => last is some(it) and day <= it)
}

pub fn play(story: Story) {
  chief = scene.log_in("chief")
  id = story.set_up(chief)
  for day in 0..5 {
    wait(scene.until("2027-03-0{day + 1}T23:55"))
    expect scene.at_stage(chief, id, "offered") == story.wanted_on(day)

    if story.is_down_at_end_of == day { kill() }
    wait(5m)
    if story.is_down_at_end_of == day { start([]) }
    wait(5s)
    expect scene.at_stage(chief, id, "offered") == story.wanted_on(day + 1)
  }
}

fn Story.seats(self) -> Int {
  if @has_two_seats { 2 } else { 1 }
}

// Returns the manuscript's id.
fn Story.set_up(self, chief: TestClient) -> Text {
  for author in ["yan", "zed"] { scene.put_person(chief, author, "Lima") }
  readers = subjects.map(subject => scene.newcomer(chief, "{subject}-reader", [subject]))
  id = scene.enter(chief, ["yan", "zed"], subjects, @seats())
  for reader in readers {
    expect scene.answer(reader, id, "accept").status() == 204
    expect scene.report(reader, id).status() == 204
  }

  for i, ties in @ties {
    reader: Text = "{subjects[i]}-reader"
    if ties.is_colleague { scene.put_person(chief, reader, "Lima") }
    for (author, last) in [("zed", ties.with_zed), ("yan", ties.with_yan)] {
      if last is some(day) {
        scene.put_coauthors(chief, [reader, author], "2023-03-0{day + 1}")
      }
    }
  }

  wait(5s)  // for the looks that those edits brought

  // Each of these is certain to accept, so the offers are always enough, and there's no hourly
  // look.
  for subject in subjects {
    scene.enroll(chief, "{subject}-spare", [subject], acceptances: 100_000)
  }

  expect chief.post("/manuscripts/{id}/advance", "").status() == 200
  id
}

// A subject's spare expert is asked once it has lost its reader, and is wanted until that reader is
// back and the seats are full.
fn Story.wanted_on(self, day: Int) -> List<Text> {
  has_empty_seat = @ties.count(ties => not ties.hold_on(day)) < @seats()
  var wanted = List<Text>()
  for i, ties in @ties {
    if ties.hold_on(day) or (ties.hold_on(0) and has_empty_seat) {
      wanted.push("{subjects[i]}-spare")
    }
  }

  wanted
}
