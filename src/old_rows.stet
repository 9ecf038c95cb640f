// Rows as earlier releases saved them. The store upgrades each as it's read. In version 1,
// `names.key` only ignored case and spacing.
import server/store
import ./names { Name }
import ./panel { PanelSize }
import ./state { EarlierCount, Limit, Manuscript, Person, Referee, Search }

pub data PersonV1 { name: Name, workplaces: List<Text> }
pub PersonV1 is store.Row

pub fn PersonV1.upgraded(self) -> PersonV2 {
  PersonV2 { name: @name, workplaces: names.keys(@workplaces) }
}

pub data PersonV2 { name: Name, workplaces: List<Text> }

pub PersonV2 is store.Row {
  version = 2
  fn upgrade(take old: PersonV1) -> PersonV2 { old.upgraded() }
}

pub fn PersonV2.upgraded(self) -> Person {
  Person { name: @name, workplaces: names.workplaces(@workplaces) }
}

pub data RefereeV1 {
  subjects: List<Text>,
  limit: Limit,
  is_paused: Bool = false,
  account: Text? = none,
  earlier_acceptances: EarlierCount = 0,
  earlier_refusals: EarlierCount = 0,
}

pub RefereeV1 is store.Row

pub fn RefereeV1.upgraded(self) -> Referee {
  Referee {
    subjects: names.keys(@subjects),
    limit: @limit,
    is_paused: @is_paused,
    account: @account,
    earlier_acceptances: @earlier_acceptances,
    earlier_refusals: @earlier_refusals,
  }
}

pub data ManuscriptV1 {
  title: Text,
  abstract: Text,
  link: Text?,
  subjects: List<Text>,
  authors: List<Text>,
  panel_size: PanelSize,
  entered_at: Moment,
  is_closed: Bool = false,
}

pub ManuscriptV1 is store.Row

pub fn ManuscriptV1.upgraded(self) -> Manuscript {
  Manuscript {
    title: @title,
    abstract: @abstract,
    link: @link,
    subjects: names.keys(@subjects),
    authors: @authors,
    panel_size: @panel_size,
    entered_at: @entered_at,
    is_closed: @is_closed,
  }
}

pub data SearchV1 { waves: Int = 0, next_look: Moment? = none }
pub SearchV1 is store.Row

// The new spellings may show that a referee is a colleague, so every manuscript is due for a look.
pub fn SearchV1.upgraded(self) -> Search {
  Search { waves: @waves, next_look: Moment.from_seconds(0) }
}
