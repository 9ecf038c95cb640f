// The editors' records of people, and of who has written with whom.
import error
import json { Json }
import time { Date }
import server/http { Request, Response }
import server/verbs { Verbs }
import ./access { Editor }
import ./coauthorships
import ./follow_up
import ./names { Label, Name, PersonId }
import ./paging { Listing, Wanted }
import ./state { database, Person, State }

pub fn add_routes(edit router: http.Router<Text>) {
  router.read("GET /people", list)
  router.read("GET /people/:person", show)
  router.write("PUT /people/:person", save)
  router.read("GET /people/:person/coauthors", list_coauthors)
  router.write("POST /coauthorships", add_coauthorship)
  router.read("GET /coauthorships/:person/:other", show_coauthorship)
  router.write("DELETE /coauthorships/:person/:other", remove_coauthorship)
}

type Workplaces = List<Label> where it.size <= 10, "must list at most 10"

// `workplaces` has no default, since leaving it out by mistake would hide conflicts.
data PersonForm is Json { name: Name, workplaces: Workplaces }
data PersonView is Json { id: Text, name: Text, workplaces: List<Text> }

fn view(id: Str, person: Person) -> PersonView {
  PersonView { id, name: person.name, workplaces: person.workplaces.map(place => place.spelling) }
}

fn list(_: Editor, request: Request, wanted: Wanted) -> Listing<PersonView> {
  database.read(request, state => {
    page = state.people.all().page(wanted.from, wanted.limit, (id, person) => view(id, person))
    Listing { items: page.items, next: page.next }
  })
}

fn show(_: Editor, person: PersonId) -> PersonView {
  view(person, error.found(database.state().people.get(person)))
}

fn save(editor: Editor, request: Request, person: PersonId, form: PersonForm) -> Response {
  record = Person { name: form.name, workplaces: names.workplaces(names.keys(form.workplaces)) }
  database.write(request, editor, (state, tx) => {
    state.people.put(person, record)
    follow_up.after_referee_change(edit state, [person], tx.now)
    follow_up.after_author_move(edit state, person, tx.now)
    http.json_of(200, view(person, record))
  })
}

// ## Coauthors

pub type Authors = List<PersonId> where 1 <= it.size <= 100, "must list 1 to 100 people"

// Returns the ids without repeats. An unknown one is refused, so that a typing mistake can't hide a
// conflict.
pub fn known(state: State, field: Str, ids: [PersonId]) -> List<Text> {
  var found = List<Text>()
  for at, id in ids {
    if not state.people.has(id) { fail unknown_person("{field}[{at}]") }
    found.push_unique(id)
  }

  found
}

pub fn unknown_person(field: Str) -> error.Error {
  error.with_field(error.bad_request("nobody has that id", code: "unknown_person"), field)
}

data CoauthorView is Json { person: Text, last_on: Date }

fn list_coauthors(
  _: Editor,
  request: Request,
  person: PersonId,
  wanted: Wanted,
) -> Listing<CoauthorView> {
  database.read(request, state => {
    if not state.people.has(person) { fail error.not_found() }

    rows = state.coauthors.all().under(person)
    page = rows.page(wanted.from, wanted.limit, ((_, other), last_on) => CoauthorView {
      person: other,
      last_on,
    })

    Listing { items: page.items, next: page.next }
  })
}

data CoauthorshipForm is Json { people: Authors, on: Date }

fn add_coauthorship(editor: Editor, request: Request, form: CoauthorshipForm) -> Response {
  database.write(request, editor, (state, tx) => {
    coauthors = known(state, "people", form.people)
    error.check(coauthors.size >= 2, "a coauthorship takes two people")
    coauthorships.record(edit state, coauthors, form.on)
    follow_up.after_referee_change(edit state, coauthors, tx.now)
    http.empty(204)
  })
}

data CoauthorshipDates is Json { dates: List<Date> }

fn show_coauthorship(_: Editor, person: PersonId, other: PersonId) -> CoauthorshipDates {
  dates = coauthorships.days(database.state(), person, other)
  if dates.is_empty() { fail error.not_found() }
  CoauthorshipDates { dates }
}

data WhichDay is http.Query { on: Date? = none }

fn remove_coauthorship(
  editor: Editor,
  request: Request,
  person: PersonId,
  other: PersonId,
  which: WhichDay,
) -> Response {
  database.write(request, editor, (state, tx) => {
    coauthorships.remove(edit state, person, other, which.on)
    follow_up.after_referee_change(edit state, [person, other], tx.now)
    http.empty(204)
  })
}
