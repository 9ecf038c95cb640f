// The editors' records of people, and of who has written with whom.
import error
import json { Json }
import time { Date }
import server/http { Request, Response }
import server/verbs { Verbs }
import ./access { Editor }
import ./corrections
import ./names { Label, Name, PersonId }
import ./paging { Listing, Wanted }
import ./recruiting
import ./state { database, Person, State }

pub fn add_routes(edit router: http.Router<Text>) {
  router.read("GET /people", list)
  router.read("GET /people/:person", show)
  router.write("PUT /people/:person", save)
  router.read("GET /people/:person/coauthors", list_coauthors)
  router.write("POST /coauthorships", add_coauthorship)
  router.read("GET /coauthorships/:person/:other", show_coauthorship)
  router.write("DELETE /coauthorships/:person/:other", remove_coauthorship)
}

type Workplaces = List<Label> where it.size <= 10, "must list at most 10"

// `workplaces` has no default, since leaving it out by mistake would hide conflicts.
data PersonForm is Json { name: Name, workplaces: Workplaces }
data PersonView is Json { id: Text, name: Text, workplaces: List<Text> }

fn view(id: Str, person: Person) -> PersonView {
  PersonView { id, name: person.name, workplaces: person.workplaces.map(place => place.spelling) }
}

fn list(_: Editor, request: Request, wanted: Wanted) -> Listing<PersonView> {
  database.read(request, state => {
    page = state.people.all().page(wanted.from, wanted.limit, (id, person) => view(id, person))
    Listing { items: page.items, next: page.next }
  })
}

fn show(_: Editor, person: PersonId) -> PersonView {
  view(person, error.found(database.state().people.get(person)))
}

fn save(editor: Editor, request: Request, person: PersonId, form: PersonForm) -> Response {
  record = Person { name: form.name, workplaces: names.workplaces(names.keys(form.workplaces)) }
  database.write(request, editor, (state, tx) => {
    state.people.put(person, record)
    recruiting.recheck_referees(edit state, [person], tx.now)
    recruiting.recheck_author(edit state, person, tx.now)
    http.json_of(200, view(person, record))
  })
}

// ## Coauthors

pub type Authors = List<PersonId> where 1 <= it.size <= 100, "must list 1 to 100 people"

// Returns the ids without repeats. An unknown one is refused, so that a typing mistake can't hide a
// conflict.
pub fn known(state: State, field: Str, ids: [PersonId]) -> List<Text> {
  var found = List<Text>()
  for at, id in ids {
    if not state.people.has(id) { fail unknown_person("{field}[{at}]") }
    found.push_unique(id)
  }

  found
}

pub fn unknown_person(field: Str) -> error.Error {
  error.with_field(error.bad_request("nobody has that id", code: "unknown_person"), field)
}

data CoauthorView is Json { person: Text, last_on: Date }

fn list_coauthors(
  _: Editor,
  request: Request,
  person: PersonId,
  wanted: Wanted,
) -> Listing<CoauthorView> {
  database.read(request, state => {
    _ = error.found(state.people.get(person))
    rows = state.coauthors.all().under(person)
    page = rows.page(wanted.from, wanted.limit, ((_, other), last_on) => CoauthorView {
      person: other,
      last_on,
    })

    Listing { items: page.items, next: page.next }
  })
}

data CoauthorshipForm is Json { people: Authors, on: Date }

fn add_coauthorship(editor: Editor, request: Request, form: CoauthorshipForm) -> Response {
  database.write(request, editor, (state, tx) => {
    coauthors = known(state, "people", form.people)
    error.check(coauthors.size >= 2, "a coauthorship takes two people")
    state.record_coauthors(coauthors, form.on)
    recruiting.recheck_referees(edit state, coauthors, tx.now)
    http.empty(204)
  })
}

data SharedPapers is Json { dates: List<Date> }

fn show_coauthorship(_: Editor, person: PersonId, other: PersonId) -> SharedPapers {
  dates = database.state().paper_days(person, other)
  _ = error.found(dates.first())
  SharedPapers { dates }
}

data WhichPaper is http.Query { on: Date? = none }

// Removes one of the pair's papers. If they have several, the editor has to say which.
fn remove_coauthorship(
  editor: Editor,
  request: Request,
  person: PersonId,
  other: PersonId,
  which: WhichPaper,
) -> Response {
  database.write(request, editor, (state, tx) => {
    days = state.paper_days(person, other)
    if which.on is none and days.size > 1 {
      fail error.conflict(
        "they have several papers, so give its date as ?on=",
        code: "several_papers",
      )
    }

    on = which.on else error.found(days.first())
    _ = error.found(days.find(on))
    state.remove_paper(person, other, on)

    // They have to be left a paper on the day of each open manuscript that they wrote together.
    (joint, left) = (open_manuscripts_by(state, person, other), state.paper_days(person, other))
    if not joint.all(((_, day)) => left.has(day)) {
      fail error.conflict("they're both authors of an open manuscript", code: "joint_manuscript")
    }

    same_day = joint.filter(((_, day)) => day == on).map(((id, _)) => id)
    corrections.note_removal(edit state, person, other, on, same_day)
    recruiting.recheck_referees(edit state, [person, other], tx.now)
    http.empty(204)
  })
}

// The id and the day of each open manuscript that lists them both.
fn open_manuscripts_by(state: State, one: Str, other: Str) -> List<(Text, Date)> {
  state.manuscripts_by(one).filter_map(id => {
    manuscript = state.manuscript(id)
    if manuscript.is_closed or not manuscript.authors.has(other) { return none }
    (id, time.date(manuscript.entered_at))
  })
}
