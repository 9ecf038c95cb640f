// Tells editors where each expert stands with a manuscript today, and so why any were passed over.
import json { Json }
import time { Date }
import server/http { Request }
import server/verbs { Verbs }
import ./access { Editor }
import ./conflicts { Conflict }
import ./dossiers { Dossier, dossier_at }
import ./eligibility
import ./names { Label }
import ./paging { Listing, Wanted }
import ./panel { Need }
import ./prospects
import ./state { database, Referee, State }
import ./terms { wrote }

pub fn add_routes(edit router: http.Router<Text>) {
  router.read("GET /manuscripts/:id/candidates", list)
}

data Filter is http.Query { subject: Label? = none }

// The last three fields are what a wave ranks people by.
data CandidateView is Json {
  referee: Text,
  standing: Text,
  is_returning: Bool,
  conflict: ConflictView?,
  subjects: List<Text>,
  offers_in_past_year: Int,
  acceptance_per_thousand: Int,
}

fn list(
  editor: Editor,
  request: Request,
  id: Str,
  filter: Filter,
  wanted: Wanted,
) -> Listing<CandidateView> {
  now = Clock.now()
  database.read(request, state => page_for(state, editor.id, id, filter, wanted, now))
}

fn page_for(
  state: State,
  account: Str,
  id: Str,
  filter: Filter,
  wanted: Wanted,
  now: Moment,
) -> Listing<CandidateView> {
  claim if wrote(state, account, id) { fails }

  _ = access.manuscript_for(state, account, id)
  subject = filter.subject.map(name => names.key(name))
  dossier = dossier_at(state, id, now)
  needs = dossier.needs(state)
  page = state.referees.all().page(wanted.from, wanted.limit, (person, referee) => {
    subjects = dossier.known_to(referee)
    if subjects.is_empty() or (subject is some(key) and not subjects.has(key)) { return none }

    prospect = prospects.prospect(state, dossier, person, referee)
    CandidateView {
      referee: person,
      standing: standing(state, dossier, needs, person, referee),
      is_returning: prospect.is_returning,
      conflict: dossier.conflict(state, person).map(conflict => conflict_view(conflict)),
      subjects,
      offers_in_past_year: prospects.recent_offers(state, person, now),
      acceptance_per_thousand: prospect.chance,
    }
  })

  Listing { items: page.items, next: page.next }
}

fn standing(state: State, dossier: Dossier, needs: [Need], id: Str, referee: Referee) -> Str {
  match eligibility.obstacle(state, dossier, id, referee) {
    some(:already_asked(stage) | :barred(:dropped_out(stage))) => stage.name
    some(:barred(:conflict(_))) => "conflict"
    some(:barred(:paused)) => "paused"
    some(:barred(:at_limit)) => "at_limit"
    some(:has_other_offers) => "has_other_offers"
    none => {
      could_help = needs.any(need => need.is_served_by(referee.subjects))
      if could_help and not dossier.manuscript.is_closed { "in_reserve" } else { "not_needed" }
    }
  }
}

pub data ConflictView is Json {
  kind: Text,
  author: Text? = none,
  workplace: Text? = none,
  last_on: Date? = none,
}

pub fn conflict_view(conflict: Conflict) -> ConflictView {
  match conflict {
    :author => ConflictView { kind: "author" }
    :colleague(author, workplace) => ConflictView { kind: "colleague", author, workplace }
    :coauthor(author, last_on) => ConflictView { kind: "coauthor", author, last_on }
  }
}
