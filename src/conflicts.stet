// Conflicts of interest between a referee and a manuscript's authors.
import time { Date }
import server/store
import ./names { Workplace }

pub data Author { id: Text, workplaces: List<Workplace> }

pub spec fn includes(workplaces: [Workplace], match_key: Text) -> Bool {
  any place in workplaces { place.match_key == match_key }
}

// A manuscript's authors. Under the match key of each of their workplaces is one who works there,
// and their spelling of it. A wave tests thousands of referees, which would be slow if each were
// compared with every workplace of every author.
pub type Byline { pub readonly authors: List<Author>, employed_at: Map<Text, (Text, Text)> }
  claim every key: Text {
    @employed_at.has(key) == any author in @authors { includes(author.workplaces, key) }
  }

pub fn Byline.new(authors: [Author]) -> Byline {
  claim result.authors == authors

  var employed_at = Map<Text, (Text, Text)>()
  for author in authors {
    for place in author.workplaces { employed_at[place.match_key] = (author.id, place.spelling) }
  }

  Byline { authors, employed_at }
}

// When two people last wrote together. Each pair is stored both ways round.
pub type Coauthors = store.Table<(Text, Text), Date>

pub type Conflict =
  | author
  | colleague(author: Text, workplace: Text)
  | coauthor(author: Text, last_on: Date)

// Whether it's no more than 48 months since `day`. A day that's still to come is recent.
pub fn is_recent(day: Date, today: Date) -> Bool {
  claim if day.year > today.year - 4 { result }
  claim if day.year < today.year - 4 { not result }
  claim if day.year == today.year - 4 {
    result == (day.month > today.month or (day.month == today.month and day.day >= today.day))
  }

  (Int(day.year) + 4, day.month, day.day) >= (Int(today.year), today.month, today.day)
}

// The first day on which `day` isn't recent, unless that's past the end of the calendar.
pub fn lapses_on(day: Date) -> Date? {
  claim every today: Date {
    is_recent(day, today) == (result is not some(lapsed) or today < lapsed)
  }

  (try day.plus_months(48)).plus_days(1)
}

pub spec fn is_independent(
  referee: Str,
  workplaces: [Workplace],
  author: Author,
  coauthors: Coauthors,
  today: Date,
) -> Bool {
  author.id != referee
    and (every place in workplaces { not includes(author.workplaces, place.match_key) })
    and not (coauthors.row((referee, author.id)) is some(last_on) and is_recent(last_on, today))
}

// Returns a reason that the referee can't review these authors' work, if there is one.
pub fn find(
  referee: Str,
  workplaces: [Workplace],
  byline: Byline,
  coauthors: Coauthors,
  today: Date,
) -> Conflict? {
  claim (result is none) == every author in byline.authors {
    is_independent(referee, workplaces, author, coauthors, today)
  }

  // This comes first, since an author is also a coauthor of the others.
  if byline.authors.any(author => author.id == referee) { return :author }

  for place in workplaces {
    if byline.employed_at.get(place.match_key) is some((author, spelling)) {
      return :colleague(author, spelling)
    }
  }

  for author in byline.authors {
    if coauthors.get((referee, author.id)) is some(last_on) and is_recent(last_on, today) {
      return :coauthor(author.id, last_on)
    }
  }

  none
}
