// Rows as earlier releases saved them. The store upgrades each as it's read. In version 1,
// `names.key` only ignored case and spacing. Up to PersonV3, RefereeV2 and ManuscriptV2, it kept
// control characters and the rarer apostrophes and quotes.
import server/store
import ./names { Name, Workplace }
import ./panel { PanelSize }
import ./state { EarlierCount, Limit, Manuscript, Person, Referee, Search }

// Today's spellings of these stored ones. A name that would be blank stays as it is, or it would
// match every other such name.
fn respelled(spellings: [Text]) -> List<Text> {
  var found = List<Text>()
  for spelling in spellings {
    key = names.key(spelling)
    found.push_unique(if key.is_empty() { spelling } else { key })
  }

  found
}

pub data PersonV1 { name: Name, workplaces: List<Text> }
pub PersonV1 is store.Row

pub fn PersonV1.upgraded(self) -> PersonV2 {
  PersonV2 { name: @name, workplaces: respelled(@workplaces) }
}

pub data PersonV2 { name: Name, workplaces: List<Text> }

pub PersonV2 is store.Row {
  version = 2
  fn upgrade(take old: PersonV1) -> PersonV2 { old.upgraded() }
}

pub fn PersonV2.upgraded(self) -> PersonV3 {
  PersonV3 { name: @name, workplaces: names.workplaces(@workplaces) }
}

pub data PersonV3 { name: Name, workplaces: List<Workplace> }

pub PersonV3 is store.Row {
  version = 3
  fn upgrade(take old: PersonV2) -> PersonV3 { old.upgraded() }
}

pub fn PersonV3.upgraded(self) -> Person {
  spellings = respelled(@workplaces.map(place => place.spelling))
  Person { name: @name, workplaces: names.workplaces(spellings) }
}

pub data RefereeV1 {
  subjects: List<Text>,
  limit: Limit,
  is_paused: Bool = false,
  account: Text? = none,
  earlier_acceptances: EarlierCount = 0,
  earlier_refusals: EarlierCount = 0,
}

pub RefereeV1 is store.Row

pub fn RefereeV1.upgraded(self) -> RefereeV2 {
  RefereeV2 {
    subjects: respelled(@subjects),
    limit: @limit,
    is_paused: @is_paused,
    account: @account,
    earlier_acceptances: @earlier_acceptances,
    earlier_refusals: @earlier_refusals,
  }
}

pub data RefereeV2 {
  subjects: List<Text>,
  limit: Limit,
  is_paused: Bool = false,
  account: Text? = none,
  earlier_acceptances: EarlierCount = 0,
  earlier_refusals: EarlierCount = 0,
}

pub RefereeV2 is store.Row {
  version = 2
  fn upgrade(take old: RefereeV1) -> RefereeV2 { old.upgraded() }
}

pub fn RefereeV2.upgraded(self) -> Referee {
  Referee {
    subjects: respelled(@subjects),
    limit: @limit,
    is_paused: @is_paused,
    account: @account,
    earlier_acceptances: @earlier_acceptances,
    earlier_refusals: @earlier_refusals,
  }
}

pub data ManuscriptV1 {
  title: Text,
  abstract: Text,
  link: Text?,
  subjects: List<Text>,
  authors: List<Text>,
  panel_size: PanelSize,
  entered_at: Moment,
  is_closed: Bool = false,
}

pub ManuscriptV1 is store.Row

pub fn ManuscriptV1.upgraded(self) -> ManuscriptV2 {
  ManuscriptV2 {
    title: @title,
    abstract: @abstract,
    link: @link,
    subjects: respelled(@subjects),
    authors: @authors,
    panel_size: @panel_size,
    entered_at: @entered_at,
    is_closed: @is_closed,
  }
}

pub data ManuscriptV2 {
  title: Text,
  abstract: Text,
  link: Text?,
  subjects: List<Text>,
  authors: List<Text>,
  panel_size: PanelSize,
  entered_at: Moment,
  is_closed: Bool = false,
  earlier_rounds: List<Text> = [],
}

pub ManuscriptV2 is store.Row {
  version = 2
  fn upgrade(take old: ManuscriptV1) -> ManuscriptV2 { old.upgraded() }
}

pub fn ManuscriptV2.upgraded(self) -> Manuscript {
  Manuscript {
    title: @title,
    abstract: @abstract,
    link: @link,
    subjects: respelled(@subjects),
    authors: @authors,
    panel_size: @panel_size,
    entered_at: @entered_at,
    is_closed: @is_closed,
    earlier_rounds: @earlier_rounds,
  }
}

pub data SearchV1 { waves: Int = 0, next_look: Moment? = none }
pub SearchV1 is store.Row

// The new spellings may show that a referee is a colleague, so every manuscript is due for a look.
pub fn SearchV1.upgraded(self) -> Search {
  Search { waves: @waves, next_look: Moment.from_seconds(0) }
}
