// The referees' routes, for their own offers and reviews. In a path, :id is the manuscript's.
import error
import format
import json { Json }
import server/http { Request, Response, SignedIn }
import server/verbs { Verbs }
import ./access
import ./dossiers { dossier_at }
import ./follow_up
import ./paging { Listing, Wanted }
import ./recruiting
import ./state { database, Recommendation, Report, Stage, State }

pub fn add_routes(edit router: http.Router<Text>) {
  router.read("GET /me/offers", list)
  router.read("GET /me/offers/:id", show)
  router.write("POST /me/offers/:id/accept", accept)
  router.write("POST /me/offers/:id/decline", decline)
  router.write("POST /me/offers/:id/report", report)
}

// It names the authors, so that a referee can decline over a conflict that the records lack.
pub data OfferView is Json {
  manuscript: Text,
  round: Int,
  stage: Stage,
  answer_by: Moment?,
  title: Text,
  abstract: Text,
  subjects: List<Text>,
  authors: List<Text>,
  link: Text?,
  report: Report?,
  earlier_reports: List<EarlierReport>,
}

pub data EarlierReport is Json { round: Int, report: format.Flat<Report> }

// Returns none once the referee may no longer see the manuscript.
fn view(state: State, id: Str, referee: Str, now: Moment) -> OfferView? {
  claim if result is some(shown) {
    shown.manuscript == id and may_see(state, referee, shown, now)
  }

  invitation = try state.invitations.get((id, referee))
  if invitation.stage_at(now) is not :offered | :accepted | :reported { return none }

  manuscript = state.manuscript(id)
  OfferView {
    manuscript: id,
    round: manuscript.round(),
    stage: invitation.stage,
    answer_by: if invitation.stage is :offered { invitation.deadline() } else { none },
    title: manuscript.title,
    abstract: manuscript.abstract,
    subjects: manuscript.subjects,
    authors: manuscript.authors.map(author => state.person(author).name),
    link: if invitation.stage is :accepted { manuscript.link } else { none },
    report: state.reports.get((id, referee)),
    earlier_reports: reports_on(state, manuscript.earlier_rounds, referee),
  }
}

fn reports_on(state: State, rounds: [Text], referee: Str) -> List<EarlierReport> {
  claim every it in result { is_own_report(state, rounds, referee, it) }
  claim result == numbered(rounds.map(id => state.reports.row((id, referee))))

  numbered(rounds.map(id => state.reports.get((id, referee))))
}

fn numbered(by_round: [Report?]) -> List<EarlierReport> {
  claim every it in result {
    1 <= it.round <= by_round.size and by_round[it.round - 1] == it.report.value
  }

  var found = List<EarlierReport>()
  for at, sent in by_round {
    if sent is some(value) {
      found.push(EarlierReport { round: at + 1, report: format.Flat { value } })
    }
  }

  found
}

spec fn is_own_report(state: State, rounds: [Text], referee: Text, shown: EarlierReport) -> Bool {
  1 <= shown.round <= rounds.size
    and state.reports.row((rounds[shown.round - 1], referee)) == shown.report.value
}

// The manuscript is on offer to the referee, or they've accepted it. The link only comes while
// their report is due, and any report is their own.
spec fn may_see(state: State, referee: Text, shown: OfferView, now: Moment) -> Bool {
  state.invitations.row((shown.manuscript, referee)) is some(invitation)
    and (invitation.stage is :accepted | :reported
      or (invitation.stage is :offered and now < invitation.deadline()))
    and state.manuscripts.row(shown.manuscript) is some(manuscript)
    and shown.title == manuscript.title
    and shown.abstract == manuscript.abstract
    and shown.link == (if invitation.stage is :accepted { manuscript.link } else { none })
    and shown.report == state.reports.row((shown.manuscript, referee))
    and every it in shown.earlier_reports {
      is_own_report(state, manuscript.earlier_rounds, referee, it)
    }
}

spec fn is_meant_for(state: State, account: Text, shown: OfferView, now: Moment) -> Bool {
  any referee: Text {
    state.referees.row(referee)?.account == account and may_see(state, referee, shown, now)
  }
}

type ShownStage = offered | accepted | reported
data Filter is http.Query { stage: ShownStage = :offered }

fn list(
  caller: SignedIn<Text>,
  request: Request,
  filter: Filter,
  wanted: Wanted,
) -> Listing<OfferView> {
  now = Clock.now()
  database.read(request, state => page_for(state, caller.id, filter, wanted, now))
}

fn page_for(
  state: State,
  account: Str,
  filter: Filter,
  wanted: Wanted,
  now: Moment,
) -> Listing<OfferView> {
  claim if succeeds {
    every item in result.items { is_meant_for(state, account, item, now) }
  }

  referee = access.referee_for(state, account)
  rows = state.invitations.all_with_key(it => it.stage, (referee, filter.stage.name))
  page = rows.page(wanted.from, wanted.limit, ((id, _), _) => view(state, id, referee, now))
  Listing { items: page.items, next: page.next }
}

fn show(caller: SignedIn<Text>, id: Str) -> OfferView {
  offer_for(database.state(), caller.id, id, Clock.now())
}

// privacy.stet covers this function and not its handler, so put any new logic here.
pub fn offer_for(state: State, account: Str, id: Str, now: Moment) -> OfferView {
  claim if succeeds { is_meant_for(state, account, result, now) }

  error.found(view(state, id, access.referee_for(state, account), now))
}

// ## Answers

// A manuscript that they were never offered gets 404, as if it didn't exist.
fn stage_of(state: State, id: Str, referee: Str, now: Moment) -> Stage {
  error.found(state.invitations.get((id, referee))).stage_at(now)
}

fn not_open() -> error.Error {
  error.conflict("that offer is no longer open", code: "not_open")
}

fn accept(caller: SignedIn<Text>, request: Request, id: Str) -> Response {
  database.write(request, caller, (state, tx) => {
    referee = access.referee_for(state, tx.user_id)
    if stage_of(state, id, referee, tx.now) is not :offered { fail not_open() }

    // Every edit that brings a conflict takes the offer back. But a clock that's set back can make
    // a coauthorship recent again, with no edit.
    if dossier_at(state, id, tx.now).conflict(state, referee) is not none { fail not_open() }

    // Rule 8 in NOTES.md excludes this. The proof of rule 2 starts from any rows at all, so it
    // can't assume that, and needs this test.
    if state.count(referee, :accepted) >= state.referee(referee).limit {
      panic("a referee at their limit has an open offer")
    }

    state.set_stage(id, referee, :accepted)
    follow_up.after_room_change(edit state, referee, tx.now)
    recruiting.advance(edit state, id, tx.now)
    http.empty(204)
  })
}

// A referee may also give back a review that they've accepted.
fn decline(caller: SignedIn<Text>, request: Request, id: Str) -> Response {
  database.write(request, caller, (state, tx) => {
    referee = access.referee_for(state, tx.user_id)
    if stage_of(state, id, referee, tx.now) is not :offered | :accepted { fail not_open() }

    state.set_stage(id, referee, :declined)
    recruiting.advance(edit state, id, tx.now)
    http.empty(204)
  })
}

type Comments = Text where not it.is_blank() and it.size <= 100_000, "must be 1 to 100,000 bytes"
data ReportForm is Json { recommendation: Recommendation, comments: Comments }

fn report(caller: SignedIn<Text>, request: Request, id: Str, form: ReportForm) -> Response {
  database.write(request, caller, (state, tx) => {
    referee = access.referee_for(state, tx.user_id)
    if stage_of(state, id, referee, tx.now) is not :accepted {
      fail error.conflict("you have no report due on that manuscript", code: "not_due")
    }

    state.set_stage(id, referee, :reported)
    state.reports.insert((id, referee), Report {
      recommendation: form.recommendation,
      comments: form.comments,
      sent_at: tx.now,
    })

    http.empty(204)
  })
}
