// The editors' records of people.
import json { Json }
import server/http { Request, Response }
import server/verbs { Verbs }
import ./access { Editor }
import ./names { Name, PersonId }
import ./state { database, Person }

pub fn add_routes(edit router: http.Router<Text>) { router.write("PUT /people/:person", save) }

type Workplaces = List<Name> where it.size <= 10, "must list at most 10"

// `workplaces` has no default, since leaving it out by mistake would hide conflicts.
data PersonForm is Json { name: Name, workplaces: Workplaces }
data PersonView is Json { id: Text, name: Text, workplaces: List<Text> }

fn view(id: Str, person: Person) -> PersonView {
  PersonView { id, name: person.name, workplaces: person.workplaces }
}

fn save(editor: Editor, request: Request, person: PersonId, form: PersonForm) -> Response {
  record = Person { name: form.name, workplaces: names.keys(form.workplaces) }
  database.write(request, editor, (state, _) => {
    state.people.put(person, record)
    http.json_of(200, view(person, record))
  })
}
