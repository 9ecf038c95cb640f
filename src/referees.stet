// Editors enroll referees, and each referee says how much they'll take on.
import error
import json { Json }
import server/http { Request, Response, SignedIn }
import server/saved_state { Tx }
import server/verbs { Verbs }
import ./access { Editor }
import ./follow_up
import ./names { Label, Name, PersonId }
import ./paging { Listing, Wanted }
import ./people
import ./prospects
import ./state { database, EarlierCount, Limit, Referee, State }

pub fn add_routes(edit router: http.Router<Text>) {
  router.write("POST /referees", enroll)
  router.read("GET /referees", list)
  router.read("GET /referees/:person", show)
  router.write("PUT /referees/:person/subjects", set_subjects)
  router.write("PUT /referees/:person/account", set_account)
  router.write("DELETE /referees/:person/account", remove_account)
  router.read("GET /me", show_self)
  router.write("PUT /me/availability", set_availability)
}

pub data RefereeView is Json {
  person: Text,
  subjects: List<Text>,
  limit: Int,
  is_paused: Bool,
  has_account: Bool,
  open_offers: Int,
  open_reviews: Int,
  acceptance_per_thousand: Int,
}

fn view(state: State, id: Str) -> RefereeView {
  referee = error.found(state.referees.get(id))
  RefereeView {
    person: id,
    subjects: referee.subjects,
    limit: referee.limit,
    is_paused: referee.is_paused,
    has_account: referee.account is not none,
    open_offers: state.count(id, :offered),
    open_reviews: state.count(id, :accepted),
    acceptance_per_thousand: prospects.chance_of(state, id, referee),
  }
}

// ## For editors

type Expertise = List<Label> where it.size <= 50, "must list at most 50"

data Enrollment is Json {
  person: PersonId,
  subjects: Expertise,
  limit: Limit,
  earlier_acceptances: EarlierCount = 0,
  earlier_refusals: EarlierCount = 0,
}

fn enroll(editor: Editor, request: Request, form: Enrollment) -> Response {
  database.write(request, editor, (state, _) => {
    if not state.people.has(form.person) { fail people.unknown_person("person") }
    if state.referees.has(form.person) {
      fail error.conflict("they're already a referee", code: "already_enrolled")
    }

    state.referees.insert(form.person, Referee {
      subjects: names.keys(form.subjects),
      limit: form.limit,
      earlier_acceptances: form.earlier_acceptances,
      earlier_refusals: form.earlier_refusals,
    })

    http.json_of(201, view(state, form.person))
  })
}

fn list(_: Editor, request: Request, wanted: Wanted) -> Listing<RefereeView> {
  database.read(request, state => {
    page = state.referees.all().page(wanted.from, wanted.limit, (id, _) => view(state, id))
    Listing { items: page.items, next: page.next }
  })
}

fn show(_: Editor, person: PersonId) -> RefereeView { view(database.state(), person) }

data SubjectsForm is Json { subjects: Expertise }

fn set_subjects(
  editor: Editor,
  request: Request,
  person: PersonId,
  form: SubjectsForm,
) -> Response {
  database.write(request, editor, (state, tx) => {
    var referee = error.found(state.referees.get(person))
    referee.subjects = names.keys(form.subjects)
    state.referees.put(person, referee)
    follow_up.after_referee_change(edit state, [person], tx.now)
    http.json_of(200, view(state, person))
  })
}

data AccountForm is Json { name: Name }

// Lets that account act as the referee, in place of any that did before.
fn set_account(editor: Editor, request: Request, person: PersonId, form: AccountForm) -> Response {
  database.write(request, editor, (state, tx) => {
    referee = error.found(state.referees.get(person))
    member = tx.members.by_name(form.name)
      else fail error.bad_request("no account has that name", code: "unknown_account")
    if state.referees.has_conflict(person, Referee { ..referee, account: member.id }) {
      fail error.conflict("that account is another referee's", code: "account_in_use")
    }

    link(edit state, edit tx, person, referee, member.id)
    http.json_of(200, view(state, person))
  })
}

fn remove_account(editor: Editor, request: Request, person: PersonId) -> Response {
  database.write(request, editor, (state, tx) => {
    link(edit state, edit tx, person, error.found(state.referees.get(person)), none)
    http.json_of(200, view(state, person))
  })
}

fn link(edit state: State, edit tx: Tx, id: Str, referee: Referee, account: Text?) {
  if referee.account == account { return }

  access.require_may_link(state, tx.role, id)
  if referee.account is some(former) { tx.withhold_stored_responses(former) }
  state.referees.put(id, Referee { ..referee, account })
}

// ## For the referee

fn show_self(caller: SignedIn<Text>) -> RefereeView { record_for(database.state(), caller.id) }

// privacy.stet covers this function and not its handler, so put any new logic here.
pub fn record_for(state: State, account: Str) -> RefereeView {
  view(state, access.referee_for(state, account))
}

// Leaving out `is_paused` leaves the pause as it is.
data Availability { limit: Limit, is_paused: Bool? = none }
Availability is Json { null_is_none = false }

fn set_availability(caller: SignedIn<Text>, request: Request, form: Availability) -> Response {
  database.write(request, caller, (state, tx) => {
    id = access.referee_for(state, tx.user_id)
    if form.limit < state.count(id, :accepted) {
      fail error.conflict("you have more reviews than that, so pause instead", code: "over_limit")
    }

    var referee = state.referee(id)
    referee.limit = form.limit
    if form.is_paused is some(is_paused) { referee.is_paused = is_paused }
    state.referees.put(id, referee)
    follow_up.after_room_change(edit state, id, tx.now)
    http.json_of(200, view(state, id))
  })
}
