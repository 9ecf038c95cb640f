import unicode

// The spelling that the first release stored.
fn first_key(label: Str) -> Text { unicode.words(unicode.name_key(label)).join(" ") }

test "an upgraded workplace matches the same one typed today" (typed: Text) {
  old = PersonV1 { name: "Ann", workplaces: [first_key(typed)] }
  expect old.upgraded().upgraded()
    == Person { name: "Ann", workplaces: names.workplaces([names.key(typed)]) }
}

test "upgraded subjects are respelled, and merged if they read the same" (
  referee: RefereeV1,
  manuscript: ManuscriptV1,
) {
  subjects: List<Text> = ["crohn\u{2019}s disease", "crohn's disease"]
  expect RefereeV1 { ..referee, subjects }.upgraded().subjects == ["crohn's disease"]
  expect ManuscriptV1 { ..manuscript, subjects }.upgraded().subjects == ["crohn's disease"]
}

test "even a complete panel is looked at again" {
  expect SearchV1 { waves: 3 }.upgraded() is Search { waves: 3, next_look: some(_) }
}
