// How people, workplaces and subjects are named. Conflicts and expertise are found by comparing
// these names, so each has a single stored spelling. Workplaces match more loosely than that.
import unicode

const id_characters = ascii_set("abcdefghijklmnopqrstuvwxyz0123456789.-_+@")

// Editors choose it, and it's usually an ORCID or an email address.
pub type PersonId = Text
  where 1 <= it.size <= 254 and it.skip(0, id_characters) == it.size,
    "must be up to 254 lower-case letters, digits or . - _ + @"

// A person's name, or an account's.
pub type Name = Text
  where it.size <= 200 and not unicode.trim(it).is_empty(), "must be 1 to 200 bytes, and not blank"

// A workplace or a subject, as it was typed.
pub type Label = Text
  where it.size <= 200 and not key(it).is_empty(), "must be 1 to 200 bytes, and not blank"

// The stored spelling of each label, without repeats.
pub fn keys(labels: [Text]) -> List<Text> {
  var found = List<Text>()
  for label in labels { found.push_unique(key(label)) }
  found
}

const dot_above = '\u{307}'

// Labels that read the same get the same spelling, since an editor couldn't see why they didn't
// match. If this changes, the rows that hold its answers need a new version (old_rows.stet).
pub fn key(label: Str) -> Text {
  // An acute accent is often typed for an apostrophe, and `nfkd` would take it apart.
  folded = unicode.name_key(unicode.nfkd(label.replace("\u{b4}", "'")))

  var plain = ""
  for char in unicode.nfkd(folded).chars {
    // The Turkish capital İ folds to an i with a second dot.
    if char == dot_above and plain.ends_with("i") { continue }
    if not is_invisible(char) { plain.push_char(plainly_typed(char)) }
  }

  unicode.nfc(plain.words().list().join(" "))
}

fn is_invisible(char: Char) -> Bool {
  unicode.is_default_ignorable(char) or (unicode.category(char) is :control and not char.is_space())
}

fn plainly_typed(char: Char) -> Char {
  match char {
    '‘' | '’' | '‚' | '‛' | '‹' | '›' | '`' => '\''
    '\u{2b9}' | '\u{2bb}'..='\u{2bf}' => '\''  // letters that look like an apostrophe
    '“' | '”' | '„' | '\u{201f}' | '«' | '»' | '\u{2ba}' => '"'
    '\u{2010}'..='\u{2015}' | '\u{2212}' => '-'  // hyphens, dashes and the minus sign
    'ı' => 'i'                                   // Its capital is I.
    else => if char.is_space() { ' ' } else { char }
  }
}

expect keys(["Oslo  University ", "oslo\u{a0}university", "MIT"]) == ["oslo university", "mit"]
expect keys(["\u{c9}cole", "e\u{301}cole"]).size == 1
expect PersonId.of("Ann") is none and PersonId.of("ann@example.org") is not none
expect Name.of(" \u{a0}") is none
expect Label.of(" \u{200b}\u{1a}") is none

// ## Workplaces

// It's shown by its `spelling`. Two are the same place if they have the same `match_key`.
pub data Workplace { spelling: Text, match_key: Text }

// `spellings` are as `keys` returns them.
pub fn workplaces(spellings: [Text]) -> List<Workplace> {
  spellings.map(spelling => Workplace { spelling, match_key: match_key(spelling) })
}

pub fn has_match(places: [Workplace], wanted: Workplace) -> Bool {
  places.any(place => place.match_key == wanted.match_key)
}

// Leaves out spaces, punctuation and the accents on Latin letters, unless nothing would be left. If
// this changes, Person needs a new version (old_rows.stet).
fn match_key(spelling: Str) -> Text {
  var kept = "", keeps_marks = true
  for char in unicode.nfd(spelling).chars {
    if unicode.category(char) is :nonspacing_mark {
      if keeps_marks { kept.push_char(char) }
    } else if char.is_space() or unicode.is_punctuation_or_symbol(char) {
      keeps_marks = false
    } else {
      kept.push_char(without_stroke(char))
      keeps_marks = unicode.script(char) is not :latin
    }
  }

  if kept.is_empty() { spelling } else { kept }
}

// `nfd` doesn't take these apart.
fn without_stroke(char: Char) -> Char {
  match char {
    'ø' => 'o'
    'ł' => 'l'
    'đ' => 'd'
    else => char
  }
}
