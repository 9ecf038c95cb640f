// The editors' routes for manuscripts.
import error
import format
import json { Json }
import time
import server/http { Request, Response }
import server/saved_state { Edit, Tx }
import server/verbs { Verbs }
import ./access { Editor }
import ./candidates { ConflictView }
import ./coauthorships
import ./dossiers { dossier_at }
import ./follow_up
import ./names { Label, PersonId }
import ./paging { Listing, Wanted }
import ./panel { PanelSize }
import ./people { Authors }
import ./recruiting
import ./reinviting
import ./state { database, Manuscript, Report, Search, Stage, State }
import ./terms {
  adds_no_reviews, answers_nothing, asks_no_dropouts, comes_last, has_reader, is_sound, lists_panel,
  new_offers_fit, wrote,
}

pub fn add_routes(edit router: http.Router<Text>) {
  router.write("POST /manuscripts", enter)
  router.read("GET /manuscripts", list)
  router.read("GET /manuscripts/:id", show)
  router.write("PUT /manuscripts/:id", correct)
  router.write("POST /manuscripts/:id/revise", revise)
  router.write("POST /manuscripts/:id/advance", advance)
  router.write("POST /manuscripts/:id/close", close)
  router.write("DELETE /manuscripts/:id/referees/:person", remove_referee)
  router.write("POST /manuscripts/:id/referees/:person/reinvite", reinvite)
}

type Title = Text where not it.is_blank() and it.size <= 1000, "must be 1 to 1,000 bytes"
type Abstract = Text where it.size <= 10_000, "must be at most 10,000 bytes"
type Link = Text where it.starts_with("https://") and it.size <= 2000, "must be an https address"
type Subjects = List<Label> where 1 <= it.size <= 10, "must list 1 to 10"

data ManuscriptForm is Json {
  title: Title,
  abstract: Abstract = "",
  link: Link? = none,
  subjects: Subjects,
  authors: Authors,
  panel_size: PanelSize,
}

fn ManuscriptForm.checked(
  self,
  state: State,
  account: Str,
  entered_at: Moment,
  earlier_rounds: [Text],
) -> Manuscript {
  manuscript = Manuscript {
    title: @title,
    abstract: @abstract,
    link: @link,
    subjects: names.keys(@subjects),
    authors: people.known(state, "authors", @authors),
    panel_size: @panel_size,
    entered_at,
    earlier_rounds,
  }

  access.require_not_author(state, account, manuscript)
  manuscript
}

fn enter(editor: Editor, request: Request, form: ManuscriptForm) -> Response {
  database.write(request, editor, (state, tx) => {
    id = tx.new_id()
    add(edit state, id, form.checked(state, tx.user_id, tx.now, earlier_rounds: []), tx.now)
    http.json_of(201, summary(state, id, tx.now))
  })
}

// A repeated request skips `change` and its checks, so this first refuses one for a manuscript that
// has since become the editor's own.
fn write_to(id: Str, request: Request, editor: Editor, change: Edit<State, Response>) -> Response {
  _ = access.manuscript_for(database.state(), editor.id, id)
  database.write(request, editor, change)
}

fn correct(editor: Editor, request: Request, id: Str, form: ManuscriptForm) -> Response {
  write_to(id, request, editor, (state, tx) => {
    former = still_open(state, tx.user_id, id)
    corrected = form.checked(state, tx.user_id, former.entered_at, former.earlier_rounds)
    withhold_from_new_authors(state, edit tx, former, corrected)
    save(edit state, id, corrected, tx.now)
    http.json_of(200, summary(state, id, tx.now))
  })
}

const max_rounds = 10

// Enters the paper's next round, and closes this one if it's open.
fn revise(editor: Editor, request: Request, id: Str, form: ManuscriptForm) -> Response {
  write_to(id, request, editor, (state, tx) => {
    former = revisable(state, tx.user_id, id)
    revision = form.checked(state, tx.user_id, tx.now, former.earlier_rounds + [id])
    withhold_from_new_authors(state, edit tx, former, revision)

    // This comes first, so that the referees whom it frees have room for the new round.
    if not former.is_closed { end_search(edit state, id, tx.now) }

    new_id = tx.new_id()
    add(edit state, new_id, revision, tx.now)
    http.json_of(201, summary(state, new_id, tx.now))
  })
}

fn revisable(state: State, account: Str, id: Str) -> Manuscript {
  manuscript = access.manuscript_for(state, account, id)
  if not state.later_rounds(id).is_empty() {
    fail error.conflict("that manuscript has been revised already", code: "already_revised")
  }

  if manuscript.round() >= max_rounds {
    fail error.conflict("a paper can have at most {max_rounds} rounds", code: "too_many_rounds")
  }

  manuscript
}

// A new author may be the editor who entered the paper, and mustn't be sent that reply again.
fn withhold_from_new_authors(state: State, edit tx: Tx, former: Manuscript, latest: Manuscript) {
  for author in latest.authors.filter(author => not former.authors.has(author)) {
    for account in state.accounts_of(author) { tx.withhold_stored_responses(account) }
  }
}

fn add(edit state: State, id: Str, manuscript: Manuscript, now: Moment) {
  // The store never repeats an id, but a proof doesn't know that. For `save` to keep the rounds in
  // line, it has to be shown that no manuscript has this id, or names it as an earlier round.
  if state.manuscripts.has(id) or not state.later_rounds(id).is_empty() {
    panic("a new id is in use")
  }

  state.searches.insert(id, Search {})
  save(edit state, id, manuscript, now)
}

fn save(edit state: State, id: Str, manuscript: Manuscript, now: Moment) {
  claim adds_no_reviews(old state, state)
  claim answers_nothing(old state, state)
  claim state.manuscripts.row(id) == manuscript
  claim state.manuscripts.differs_only_at((old state).manuscripts, id)
  claim if is_sound(old state, time.date(now)) and comes_last(old state, id, manuscript) {
    is_sound(state, time.date(now))
  }

  claim new_offers_fit(old state, state) and asks_no_dropouts(old state, state)

  former_authors = state.manuscripts.get(id)?.authors else []
  state.manuscripts.put(id, manuscript)

  // Writing this manuscript makes its authors coauthors, whether or not it's ever published.
  on = time.date(manuscript.entered_at)
  coauthorships.record_manuscript(edit state, id, on, former_authors, manuscript.authors)
  follow_up.after_referee_change(edit state, manuscript.authors, now)
  recruiting.advance(edit state, id, now)
}

fn still_open(state: State, account: Str, id: Str) -> Manuscript {
  manuscript = access.manuscript_for(state, account, id)
  if manuscript.is_closed {
    fail error.conflict("that manuscript is closed", code: "closed")
  }

  manuscript
}

// Looks for referees at once, as after enrolling some, and doesn't wait for the next retry.
fn advance(editor: Editor, request: Request, id: Str) -> Response {
  write_to(id, request, editor, (state, tx) => {
    _ = still_open(state, tx.user_id, id)
    recruiting.advance(edit state, id, tx.now)
    http.json_of(200, summary(state, id, tx.now))
  })
}

fn close(editor: Editor, request: Request, id: Str) -> Response {
  write_to(id, request, editor, (state, tx) => {
    _ = still_open(state, tx.user_id, id)
    end_search(edit state, id, tx.now)
    http.json_of(200, summary(state, id, tx.now))
  })
}

// Ends the search for good, and frees the referees who haven't reported.
fn end_search(edit state: State, id: Str, now: Moment) {
  state.manuscripts.put(id, Manuscript { ..state.manuscript(id), is_closed: true })
  recruiting.advance(edit state, id, now)
}

// This is how an editor replaces someone who accepted and then went quiet.
fn remove_referee(editor: Editor, request: Request, id: Str, person: PersonId) -> Response {
  write_to(id, request, editor, (state, tx) => {
    _ = access.manuscript_for(state, tx.user_id, id)
    if error.found(state.invitations.get((id, person))).stage is not :offered | :accepted {
      fail error.conflict("they have no open offer or review", code: "not_open")
    }

    state.set_stage(id, person, :removed)
    recruiting.advance(edit state, id, tx.now)
    http.json_of(200, summary(state, id, tx.now))
  })
}

fn reinvite(editor: Editor, request: Request, id: Str, person: PersonId) -> Response {
  write_to(id, request, editor, (state, tx) => {
    // This comes first, so that an unknown referee gets 404 even if the manuscript is closed.
    if not state.referees.has(person) { fail error.not_found() }

    _ = still_open(state, tx.user_id, id)
    reinviting.ask_again(edit state, id, person, tx.now) catch refusal {
      fail error.conflict(refusal.reason, code: "cannot_ask")
    }

    http.json_of(200, summary(state, id, tx.now))
  })
}

fn list(editor: Editor, request: Request, wanted: Wanted) -> Listing<Summary> {
  now = Clock.now()
  database.read(request, state => page_for(state, editor.id, wanted, now))
}

fn page_for(state: State, account: Str, wanted: Wanted, now: Moment) -> Listing<Summary> {
  claim every item in result.items { not wrote(state, account, item.id) }

  page = state.manuscripts.all().reversed().page(wanted.from, wanted.limit, (id, manuscript) => {
    id_unless_own(state, account, id, manuscript)
  })

  prove every id in page.items { not wrote(state, account, id) }
  Listing { items: page.items.map(id => summary(state, id, now)), next: page.next }
}

fn id_unless_own(state: State, account: Str, id: Str, manuscript: Manuscript) -> Text? {
  claim if result is some(shown) and state.manuscripts.row(id) == manuscript {
    not wrote(state, account, shown)
  }

  if access.is_author(state, account, id, manuscript) { none } else { id }
}

fn show(editor: Editor, request: Request, id: Str) -> Details {
  now = Clock.now()
  database.read(request, state => details_for(state, editor.id, id, now))
}

fn details_for(state: State, account: Str, id: Str, now: Moment) -> Details {
  claim if wrote(state, account, id) { fails }

  manuscript = access.manuscript_for(state, account, id)
  Details {
    summary: format.Flat { value: summary(state, id, now) },
    abstract: manuscript.abstract,
    link: manuscript.link,
    subjects: manuscript.subjects,
    authors: manuscript.authors,
    panel_size: manuscript.panel_size,
    entered_at: manuscript.entered_at,
    invitations: invitations(state, id, now),
  }
}

// ## Replies

type Status = searching | complete | closed

data Summary is Json {
  id: Text,
  title: Text,
  round: Int,
  revises: Text?,
  revised_as: Text?,
  status: Status,
  panel: List<Text>,
  empty_seats: Int,
  subjects_without_reader: List<Text>,
  open_offers: Int,
  waves: Int,
}

fn summary(state: State, id: Str, now: Moment) -> Summary {
  spec today = time.date(now)
  claim result.id == id and lists_panel(state, id, today, result.panel)
  claim state.manuscripts.row(id) is some(manuscript)
    and (result.status is :closed) == manuscript.is_closed
    and (result.status is :complete)
      == (not manuscript.is_closed
        and result.panel.size >= manuscript.panel_size
        and every subject in manuscript.subjects { has_reader(state, id, subject, today) })

  claim state.manuscripts.row(id) is some(manuscript)
    and result.empty_seats == max(manuscript.panel_size - result.panel.size, 0)

  claim state.manuscripts.row(id) is some(manuscript) and every subject: Text {
    result.subjects_without_reader.has(subject)
      == (manuscript.subjects.has(subject) and not has_reader(state, id, subject, today))
  }

  dossier = dossier_at(state, id, now)
  needs = dossier.needs(state)
  unread: List<Text> =
    needs.filter_map(need => if need is :reader(subject) { subject } else { none })
  prove every subject: Text { unread.has(subject) == needs.has(:reader(subject)) }
  Summary {
    id,
    title: dossier.manuscript.title,
    round: dossier.manuscript.round(),
    revises: dossier.manuscript.earlier_rounds.last(),
    revised_as: state.later_rounds(id).first(),
    status: if dossier.manuscript.is_closed {
      :closed
    } else if needs.is_empty() {
      :complete
    } else {
      :searching
    },
    panel: dossier.readers(state).map(reader => reader.id),
    empty_seats: needs.sum(need => if need is :seats(count) { Int(count) } else { 0 }),
    subjects_without_reader: unread,
    open_offers: state.referees_at(id, [:offered]).size,
    waves: state.search(id).waves,
  }
}

data InvitationView is Json {
  referee: Text,
  stage: Stage,
  wave: Int,
  offered_at: Moment,
  subjects: List<Text>,
  conflict: ConflictView?,
  report: Report?,
}

fn invitations(state: State, id: Str, now: Moment) -> List<InvitationView> {
  dossier = dossier_at(state, id, now)
  state.invitations.all().under(id).to_list().map((((_, referee), invitation)) => InvitationView {
    referee,
    stage: invitation.stage,
    wave: invitation.wave,
    offered_at: invitation.offered_at,
    subjects: dossier.known_to(state.referee(referee)),
    conflict: dossier.conflict(state, referee).map(conflict => candidates.conflict_view(conflict)),
    report: state.reports.get((id, referee)),
  })
}

data Details is Json {
  summary: format.Flat<Summary>,
  abstract: Text,
  link: Text?,
  subjects: List<Text>,
  authors: List<Text>,
  panel_size: Int,
  entered_at: Moment,
  invitations: List<InvitationView>,
}
