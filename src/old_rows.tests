import unicode

// The spelling that the first release stored.
fn first_key(label: Str) -> Text { unicode.words(unicode.name_key(label)).join(" ") }

test "an upgraded workplace matches the same one typed today" (typed: Text) {
  old = PersonV1 { name: "Ann", workplaces: [first_key(typed)] }
  spelling = if names.key(typed).is_empty() { first_key(typed) } else { names.key(typed) }
  expect old.upgraded().upgraded().upgraded()
    == Person { name: "Ann", workplaces: names.workplaces([spelling]) }
}

test "upgraded subjects are respelled, and merged if they read the same" (
  referee: RefereeV1,
  manuscript: ManuscriptV1,
) {
  subjects: List<Text> = ["crohn\u{2019}s disease", "crohn's disease"]
  expect RefereeV1 { ..referee, subjects }.upgraded().subjects == ["crohn's disease"]
  expect ManuscriptV1 { ..manuscript, subjects }.upgraded().subjects == ["crohn's disease"]
}

test "respelling a referee or a manuscript merges its subjects, and changes nothing else" (
  referee: RefereeV2,
  manuscript: ManuscriptV2,
) {
  (typed, plain): (List<Text>, List<Text>) =
    (["«dark»", `"dark"`, "bees\u{1a}"], [`"dark"`, "bees"])
  expect "{RefereeV2 { ..referee, subjects: typed }.upgraded()}".trim_prefix("Referee")
    == "{RefereeV2 { ..referee, subjects: plain }}".trim_prefix("RefereeV2")
  expect "{ManuscriptV2 { ..manuscript, subjects: typed }.upgraded()}".trim_prefix("Manuscript")
    == "{ManuscriptV2 { ..manuscript, subjects: plain }}".trim_prefix("ManuscriptV2")
}

test "workplaces that were only control characters don't all become the same one" {
  old = PersonV3 { name: "Ann", workplaces: names.workplaces(["\u{1}", "\u{1a}"]) }
  expect old.upgraded().workplaces.map(place => place.match_key) == ["\u{1}", "\u{1a}"]
}

test "even a complete panel is looked at again" {
  expect SearchV1 { waves: 3 }.upgraded() is Search { waves: 3, next_look: some(_) }
}
