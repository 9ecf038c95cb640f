// Requests that arrive at the same time.
import tasks
import server/scenarios
import ./support/openings { after_first_wave, with_journal }
import ./support/scene {
  answer, at_stage, enroll, enroll_with_account, enter, link_account, new_editor, put_person,
  reinvite, set_availability, try_revising,
}

with scenarios

test "of three acceptances at once, only as many succeed as the limit allows" {
  with_journal(chief => {
    ann = enroll_with_account(chief, "ann", ["bees"], limit: 3)
    ids = List.filled_by(3, _ => enter(chief, ["zed"], ["bees"], 1))
    expect set_availability(ann, limit: 2).status() == 200
    statuses =
      simulate(only: [], () => tasks.map_index(3, i => answer(ann, ids[i], "accept").status()))
    expect statuses.sorted() == [204, 204, 409]
  })
}

test "an offer that races a limit of 0 doesn't stay open" {
  with_journal(chief => {
    ann = enroll_with_account(chief, "ann", ["bees"])
    (id, lowered) = simulate(
      only: [],
      () => tasks.all(
        () => enter(chief, ["zed"], ["bees"], 1),
        () => set_availability(ann, limit: 0),
      ),
    )

    expect lowered.status() == 200 and at_stage(chief, id, "offered").is_empty()
  })
}

test "when two referees accept the last seat at once, one gets it" {
  with_journal(chief => {
    referees = [
      enroll_with_account(chief, "ann", ["bees"]),
      enroll_with_account(chief, "bo", ["bees"]),
    ]
    id = enter(chief, ["zed"], ["bees"], 1)
    statuses =
      simulate(only: [], () => tasks.map_index(2, i => answer(referees[i], id, "accept").status()))
    expect statuses.sorted() == [204, 409]
    expect chief.get("/manuscripts/{id}").int_at("panel.size") == 1
  })
}

test "an acceptance that races a new conflict doesn't stand" {
  with_journal(chief => {
    ann = enroll_with_account(chief, "ann", ["bees"])
    id = enter(chief, ["zed"], ["bees"], 1)
    _ = simulate(only: [], () => tasks.map_index(2, i => {
      if i == 0 { _ = answer(ann, id, "accept") } else { put_person(chief, "ann", "Lima") }
    }))

    expect at_stage(chief, id, "conflicted") == ["ann"]
  })
}

test "when two editors make a referee's first link at once, one does" {
  with_journal(chief => {
    names = ["ed", "eve"]
    editors = names.map(name => new_editor(chief, name))
    enroll(chief, "ann", ["bees"])
    statuses = simulate(only: [], () => {
      tasks.map_index(2, i => link_account(editors[i], "ann", names[i]).status())
    })

    expect statuses.sorted() == [200, 403]
    expect editors.map(editor => editor.get("/me").status()) == statuses
  })
}

test "of three revisions at once, one succeeds" {
  with_journal(chief => {
    id = enter(chief, ["zed"], ["bees"], 1)
    statuses = simulate(only: [], () => tasks.map_index(3, _ => try_revising(chief, id).status()))
    expect statuses.sorted() == [201, 409, 409]
    expect scene.listed(chief).size == 2
  })
}

test "of three requests at once to ask a referee again, one succeeds" {
  after_first_wave((chief, id, referees) => {
    expect answer(referees["ann"], id, "decline").status() == 204
    statuses =
      simulate(only: [], () => tasks.map_index(3, _ => reinvite(chief, id, "ann").status()))
    expect statuses.sorted() == [200, 409, 409]
  })
}

test "asking again leaves no offer open if it races the last acceptance or a limit of 0" {
  fills_panel = each(false, true)
  after_first_wave((chief, id, referees) => {
    expect answer(referees["ann"], id, "decline").status() == 204
    expect answer(referees["bo"], id, "accept").status() == 204
    (asked, rival) = simulate(
      only: [],
      () => tasks.all(
        () => reinvite(chief, id, "ann"),
        () => if fills_panel {
          answer(referees["cy"], id, "accept")
        } else {
          set_availability(referees["ann"], limit: 0)
        },
      ),
    )

    expect rival.status() == if fills_panel { 204 } else { 200 }
    if asked.status() == 200 {
      expect at_stage(chief, id, if fills_panel { "not_needed" } else { "no_room" }) == ["ann"]
    } else {
      expect asked.text_at("error") == "cannot_ask" and at_stage(chief, id, "declined") == ["ann"]
    }
  })
}
