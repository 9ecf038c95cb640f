// Conflicts of interest between a referee and a manuscript's authors.
import time { Date }
import server/store

pub data Author { id: Text, workplaces: List<Text> }

// When two people last wrote together. Each pair is stored both ways round.
pub type Coauthors = store.Table<(Text, Text), Date>

pub type Conflict =
  | author
  | colleague(author: Text, workplace: Text)
  | coauthor(author: Text, last_on: Date)

// Whether it's no more than 48 months since `day`. A day that's still to come is recent.
pub fn is_recent(day: Date, today: Date) -> Bool {
  claim if day.year > today.year - 4 { result }
  claim if day.year < today.year - 4 { not result }
  claim if day.year == today.year - 4 {
    result == (day.month > today.month or (day.month == today.month and day.day >= today.day))
  }

  (Int(day.year) + 4, day.month, day.day) >= (Int(today.year), today.month, today.day)
}

pub spec fn is_independent(
  referee: Str,
  workplaces: [Text],
  author: Author,
  coauthors: Coauthors,
  today: Date,
) -> Bool {
  author.id != referee
    and (every workplace in workplaces { not author.workplaces.has(workplace) })
    and not (coauthors.row((referee, author.id)) is some(last_on) and is_recent(last_on, today))
}

// Returns a reason that the referee can't review these authors' work, if there is one.
pub fn find(
  referee: Str,
  workplaces: [Text],
  authors: [Author],
  coauthors: Coauthors,
  today: Date,
) -> Conflict? {
  claim (result is none) == every author in authors {
    is_independent(referee, workplaces, author, coauthors, today)
  }

  // This comes first, since an author is also a coauthor of the others.
  if authors.any(author => author.id == referee) { return :author }

  for author in authors {
    if workplaces.first_where(place => author.workplaces.has(place)) is some(workplace) {
      return :colleague(author.id, workplace)
    }

    if coauthors.get((referee, author.id)) is some(last_on) and is_recent(last_on, today) {
      return :coauthor(author.id, last_on)
    }
  }

  none
}
