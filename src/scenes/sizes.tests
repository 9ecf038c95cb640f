// The largest requests that are taken, and the smallest that are refused.
import json
import server/scenarios
import ./support/openings { with_journal }
import ./support/scene { enter, listed, manuscript_form }

with scenarios

fn numbered(count: Int, word: Str) -> List<Text> { List.filled_by(count, i => "{word} {i}") }

test "a manuscript has up to 10 subjects and 10 seats, and its link is an https address" {
  with_journal(chief => {
    id = enter(chief, ["zed"], numbered(10, "subject"), 10)
    refused = [
      manuscript_form(["zed"], numbered(11, "subject"), 1),
      manuscript_form(["zed"], ["bees"], 11),
      manuscript_form(["zed"], ["bees"], 1).replace("https://", "http://"),
    ]

    for form in refused { expect chief.post("/manuscripts", form).status() == 400 }
    expect listed(chief) == [id]
  })
}

test "a person has up to 10 workplaces" {
  (count, status) = each((10, 200), (11, 400))
  with_journal(chief => {
    form = json.object().put("name", "Ann").put("workplaces", numbered(count, "lab")).finish()
    expect chief.put("/people/ann", form).status() == status
  })
}

test "a referee has up to 50 subjects, and a limit of up to 1,000" {
  (count, limit, status) = each((51, 3, 400), (1, 1001, 400), (50, 1000, 201))
  with_journal(chief => {
    subjects = numbered(count, "subject")
    form = json.object().put("person", "zed").put("subjects", subjects).put("limit", limit).finish()
    expect chief.post("/referees", form).status() == status
  })
}

test "a page has 1 to 200 items" {
  (limit, status) = each((200, 200), (0, 400), (201, 400))
  with_journal(chief => { expect chief.get("/people?limit={limit}").status() == status })
}
