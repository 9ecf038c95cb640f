// How people, workplaces and subjects are named. Conflicts and expertise are found by comparing
// these names, so each has a single stored spelling.
import unicode

const id_characters = ascii_set("abcdefghijklmnopqrstuvwxyz0123456789.-_+@")

// Editors choose it, and it's usually an ORCID or an email address.
pub type PersonId = Text
  where 1 <= it.size <= 254 and it.skip(0, id_characters) == it.size,
    "must be up to 254 lower-case letters, digits or . - _ + @"

// A person's name, a workplace or a subject, as it was typed.
pub type Name = Text
  where it.size <= 200 and not unicode.trim(it).is_empty(), "must be 1 to 200 bytes, and not blank"

// The stored spelling of each name, without repeats. It ignores case, spacing and how an accent was
// typed.
pub fn keys(names: [Name]) -> List<Text> {
  var found = List<Text>()
  for name in names { found.push_unique(key(name)) }
  found
}

pub fn key(name: Str) -> Text {
  var spaced = ""
  for char in unicode.name_key(name).chars {
    spaced.push_char(if char.is_space() { ' ' } else { char })
  }

  spaced.words().list().join(" ")
}

expect keys(["Oslo  University ", "oslo\u{a0}university", "MIT"]) == ["oslo university", "mit"]
expect keys(["\u{c9}cole", "e\u{301}cole"]).size == 1
expect PersonId.of("Ann") is none and PersonId.of("ann@example.org") is not none
expect Name.of(" \u{a0}") is none
