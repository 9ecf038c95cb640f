# Finding Enough Referees

This is an HTTP service that finds referees for a journal. Most people who are asked to review
decline or never answer, so it offers each manuscript in waves. It opens just enough offers, judging
by who has accepted before, to expect a panel that covers every subject, and opens more as people
decline or stay silent. It passes over anyone who has a conflict of interest or enough to do
already. A revised paper goes back to those who reported on it.

A *paper* goes through one or more rounds, and each round is a *manuscript* with its own id and
panel. A *coauthorship* is one work that two people wrote together, here or anywhere else.

NOTES.md has the rules in detail, and AGENTS.md says where things are in the code.

## Running it

Build the server and start it:

    stet build
    CHIEF_NAME=chief CHIEF_PASSWORD='a long password' tmp/main

That makes the chief editor's account, listens on 127.0.0.1:8080 and keeps its data in data/. HOST,
PORT and DATA change those. In another shell, this enrolls Ann as a referee, enters a manuscript by
Zed, and has her review it:

    call() { curl -s -H "Authorization: Bearer $1" -X "$2" "127.0.0.1:8080$3" ${4:+--json} ${4:+"$4"}; echo; }
    field() { sed "s/.*\"$1\":\"\([^\"]*\)\".*/\1/"; }

    chief=$(curl -s 127.0.0.1:8080/login --json '{"name":"chief","password":"a long password"}' | field token)
    ann=$(curl -s 127.0.0.1:8080/join --json '{"name":"ann","password":"another password"}' | field token)

    call $chief PUT /people/zed@example.org '{"name":"Zed Ruiz","workplaces":["University of Lima"]}'
    call $chief PUT /people/ann@example.org '{"name":"Ann Berg","workplaces":["University of Oslo"]}'
    call $chief POST /referees '{"person":"ann@example.org","subjects":["bees"],"limit":2}'
    call $chief PUT /referees/ann@example.org/account '{"name":"ann"}'
    id=$(call $chief POST /manuscripts '{"title":"Do bees count?","authors":["zed@example.org"],
      "subjects":["bees","statistics"],"panel_size":2}' | field id)

    call $ann GET /me/offers
    call $ann POST /me/offers/$id/accept
    call $ann POST /me/offers/$id/report '{"recommendation":"accept","comments":"They do."}'
    call $chief GET /manuscripts/$id    # one seat is empty, and statistics lacks a reader

When the authors send a revision, enter it as the paper's next round:

    next=$(call $chief POST /manuscripts/$id/revise '{"title":"Bees count to four",
      "authors":["zed@example.org"],"subjects":["bees"],"panel_size":1}' | field id)

    call $chief GET /manuscripts/$id                 # closed, and revised_as is the new id
    call $chief GET /manuscripts/$next/candidates    # Ann is returning, and has an offer
    call $ann GET /me/offers/$next                   # round 2, with her report on round 1

## Routes

Bodies are JSON, and a field in brackets is optional. A list is `{"items": […], "next": …}`, and
takes `?limit=` and `?from=NEXT`. A page of long reports may end before its limit. An error is
`{"error": CODE, "message": …}`.

| Anyone | |
|-|-|
| `POST /join`, `POST /login` | `name`, `password`. Returns a `token` |
| `POST /logout`, `POST /password` | The second takes `old_password`, `new_password` |
| `GET /healthz` | |

| A referee | |
|-|-|
| `GET /me` | Their subjects, limit and load |
| `PUT /me/availability` | `limit`, [`is_paused`]. Leaving that out leaves a pause as it is |
| `GET /me/offers`, `GET /me/offers/:id` | Open offers, or with `?stage=` those `accepted` or `reported`. Each has its `round`, and their own `earlier_reports` on that paper, oldest first and each with its `round` |
| `POST /me/offers/:id/accept`, `…/decline` | |
| `POST /me/offers/:id/report` | `comments`, `recommendation` (`accept`, `minor_revision`, `major_revision` or `reject`) |

| An editor | |
|-|-|
| `PUT /people/:person` | `name`, `workplaces` (the current ones). Choose an id, such as an ORCID or an email address, in lower case |
| `GET /people`, `…/:person`, `…/:person/coauthors` | |
| `POST /coauthorships` | `people` (a work's authors), `on` (its date) |
| `GET /coauthorships/:person/:other` | The `dates` of their coauthorships, latest first |
| `DELETE /coauthorships/:person/:other` | Removes one that was a mistake, for those two. If they have several, give its date as `?on=` |
| `POST /referees` | `person`, `subjects`, `limit`, [`earlier_acceptances`, `earlier_refusals`] |
| `GET /referees`, `…/:person` | |
| `PUT /referees/:person/subjects` | `subjects` |
| `PUT /referees/:person/account` | `name`, of the account that acts as this referee. Only the chief replaces a link, or links a referee who has ever reported |
| `DELETE /referees/:person/account` | The chief removes that link, if there is one |
| `POST /manuscripts`, `PUT /manuscripts/:id` | `title`, `authors`, `subjects`, `panel_size`, [`abstract`, `link`] |
| `POST /manuscripts/:id/revise` | The same fields. Closes this round and returns the next, or gets 409 `already_revised`, or `too_many_rounds` if this is the tenth |
| `GET /manuscripts`, `…/:id` | `status`, `panel`, `empty_seats`, `subjects_without_reader` and `round`, with `revises` and `revised_as` if there's a round before or after it. The second adds invitations and reports |
| `GET /manuscripts/:id/candidates` | The `standing` of everyone who knows one of its subjects, or the one in `?subject=`, and whether each `is_returning` |
| `POST /manuscripts/:id/advance` | Looks for referees now |
| `DELETE /manuscripts/:id/referees/:person` | Takes back an offer or a review |
| `POST /manuscripts/:id/referees/:person/reinvite` | Cancels a referee's `declined`, `expired` or `removed`, and sends them a new offer. Or gets 409 `cannot_ask`, with a message that says why |
| `POST /manuscripts/:id/close` | Ends the search |
| `PUT /editors/:name`, `DELETE /editors/:name` | The chief appoints or dismisses an editor |
| `PUT /editors/:name/person` | The chief says which `person` that account is, or clears it with `null` |

Once the chief has said who an editor is, every round of a paper that lists that person in any round
is left out of the editor's list, and its routes answer as for an unknown id. Entering, correcting
or revising a manuscript so that it lists them gets 403 `own_manuscript`.

## Where a candidate stands

A candidate who was asked is `offered`, `accepted`, `reported`, `declined`, `expired` or `removed`.
The last three carry over to the paper's later rounds. Anyone else who reported on an earlier round
is returning: they're asked with any wave, needed or not, and their chance counts as 1,000.

An editor can ask again someone who is `declined`, `expired` or `removed`, unless that's from an
earlier round, they have a conflict, are paused or at their limit, or wouldn't be needed. The offer
has 14 days like any other, but isn't a wave, and the old answer no longer counts.

A candidate who wasn't asked was passed over for one of these reasons:

| `standing` | Why |
|-|-|
| `conflict` | They're an author of this round or an earlier one, or a colleague or recent coauthor of one of this round's. The `conflict` field says whose, and where or when |
| `paused` | They've asked for no new offers |
| `at_limit` | They have as many reviews as their limit allows |
| `has_other_offers` | Their open offers would take them to their limit, and they aren't returning |
| `in_reserve` | They could help, but others ranked higher, or the next wave hasn't been opened yet |
| `not_needed` | The panel lacks nothing that they would add |

## Limits

**Finding conflicts**
- Colleagues are found by the names of their workplaces, so give each workplace one name. Case,
  spaces, punctuation and accents on Latin letters don't matter, but "MIT" doesn't match its full
  name, "Zürich" doesn't match "Zuerich", and a Latin O doesn't match a Cyrillic one. A symbol that
  stands for letters counts as those, so "Acme™" matches "AcmeTM" and not "Acme".
- Data from the first release has only each pair's latest coauthorship. If you remove that one, no
  earlier one takes its place.

**Choosing referees**
- The service sends no mail. A referee is sent offers even before they have an account, so an editor
  has to tell them.
- Waves prefer those who know more of a paper's subjects, so broad experts can get most of the work.
- A new manuscript can take a freed referee before a waiting one does, since one that's short of
  referees looks again only every hour.
- Spaces, punctuation and accents do matter in a subject, so "C" isn't "C++".

**Correcting mistakes**
- An enrollment's `earlier_acceptances` and `earlier_refusals` can't be corrected.
- Correcting a manuscript clears an `abstract` or `link` that's left out.
- Removing a coauthorship ignores a date that isn't given as `?on=`. If the pair has only one, it's
  removed, whatever its date.
- A password can't be reset. A referee who forgets theirs makes a new account, which the chief links.
- Starting the server upgrades an earlier release's data, so keep a backup if you may go back.

**Whom it trusts**
- The chief can clear their own `person`, and then see their own paper. Nobody can dismiss a chief,
  and starting with a new CHIEF_NAME adds another.
- Editors are trusted with the records of people and referees, their counts included. So one who
  tries can work out who has their paper, or take it away by recording a conflict.
- Any editor can link an account to a referee who has none and has never reported. They can then
  report in that referee's name, even on their own paper. Only the chief can undo the link.
- A referee who is also an editor sees all that an editor does.

**Sizes**
- A paper has up to ten rounds. A manuscript has up to 100 authors, 10 subjects and 10 seats, and
  its `link` has to begin with `https://`.
- A person has up to 10 workplaces, and a referee has up to 50 subjects and a limit of up to 1,000.
- A name, a workplace or a subject has up to 200 bytes, a title 1,000, a link 2,000, an abstract
  10,000 and a report 100,000. A request has up to 256 KiB, and `?limit=` is from 1 to 200.
- With 5,000 referees who all know its ten subjects, entering a manuscript by 100 authors takes
  about a quarter of a second, and other writes wait for it. With 20,000 it takes a second, which is
  about as long as a change may run. Revising one takes a little longer. Changing the workplace of
  someone who has a hundred such manuscripts open takes about a tenth of a second.
- Recording a work by 100 referees who each hold a hundred such manuscripts takes nearly a second.
  Beyond that it gets 422, and has to be entered in smaller groups.

## What's proved

`stet prove --thorough` proves these for every input. The numbers are those of the rules in
NOTES.md, and src/terms.stet defines the claims' words for the stored records. The proofs are about
what's stored. They start from an empty journal, and assume that the store library's tables work as
it says.

1. Nobody has an offer or an unreported review of a manuscript if the records show them to be its
   author, an author's colleague or recent coauthor, or an earlier round's author. Nobody has one of
   a closed manuscript. So a change that brings a conflict also takes the manuscript away. This
   supposes that the clock isn't set back past midnight.
2. A referee never has more accepted reviews than their limit, even by lowering it. For an
   acceptance, that holds because it's checked on every call.
3. A manuscript's `panel` is everyone who has accepted or reported and has no conflict today, once
   each. An open manuscript is `complete` exactly when they fill its seats and each subject is known
   to one of them. `empty_seats` and `subjects_without_reader` say exactly what's lacking.
4. A wave asks only experts who are free: they have no conflict, aren't paused, have room under
   their limit, and haven't already got the manuscript or dropped out of its paper. With the open
   offers, it's enough to expect each seat and subject to be filled, or else it asks every free
   expert who could help. It asks every returning referee who is free, nobody else who could be
   spared, and nobody twice. There's no wave while the open offers are enough.
5. Only the account that's linked to a referee accepts, declines or reports for them, changes their
   limit or pauses them. A report is never changed or removed.
6. A referee's routes show only their own open offers, reviews and reports, with the link only while
   a report is due. Each earlier report is their own, on the round that it names. Another referee's
   invitation or report makes no difference to `GET /me` or `GET /me/offers/:id`.
7. Once the chief has said that an editor is an author of any round of a paper, that editor can't
   enter, correct, revise or close a round of it, remove a referee or cancel a recorded answer. Its
   rounds are left out of their list, and they're refused the details and candidates.
8. Nobody who is at their limit is sent an offer, or keeps one when an acceptance or a lower limit
   brings them to it.
9. A round is revised at most once, is closed once it's revised, and keeps its place among the
   paper's rounds. A closed round is never corrected or reopened.
10. Nobody who is recorded as `declined`, `expired` or `removed` in one round is offered a later one.
11. Only an editor can replace a recorded `declined`, `expired` or `removed` with an offer, and doing
    so touches no other invitation and isn't a wave. For an open manuscript, asking again succeeds
    exactly when the referee dropped out of this round and no earlier one, has no conflict, isn't
    paused, has fewer reviews than their limit, knows one of the subjects, and is needed or
    returning. The offer dates from the request.
12. When asking again is refused with `cannot_ask`, nothing has changed.
13. Only the chief replaces or removes a referee's link, or links a referee who has reported.
14. Only a request from the referee's own account ends their pause.

## What's checked on every change

These aren't proved, but the server tests them as it runs, and saves no change that breaks one.
- Only editors keep the records, or remove a referee. Only the chief says who an account is.
- An invitation goes through its stages in order, and has a report exactly when it's `reported`.

## What's only tested

`stet test --thorough --scripts` runs the tests. Generated histories compare every stage, panel,
wave and standing with a plain model of the journal, and test/run.stet sends the largest requests to
the built server. Only tests make sure of the following.

- **Requests.** Signing in works, and others are kept out of the editors' routes. A route accepts a
  valid request, and acts for the real caller. It acts on the manuscript and the referee that were
  named. It stores what was sent, such as a report's words. Its reply, or its error's code and
  message, says what was worked out.
- **Races and crashes.** Requests that arrive together keep the rules, and a report outlasts a crash.
- **Conflicts (rule 1).** The right workplaces match. A coauthorship is kept until that very one is
  removed. A manuscript counts once for each pair of its authors, through corrections and removals.
- **Waves (rule 4).** A wave is opened whenever one is due, and prefers the right people. The right
  offers are taken back as `not_needed`. Editors are given the right standings and counts.
- **Time (rules 10 and 11).** An offer runs out at its deadline, and is recorded as `expired`. A
  manuscript is looked at again on the day that a conflict lapses.
- **What a referee sees (rule 6).** Their earlier reports are all there, in order. Their list of
  offers, the replies to their writes and later waves don't give away who else was asked.
- **An editor's own paper (rule 7).** It looks like an unknown id. They can't advance it, or see it
  by repeating an earlier write.
- **Rounds (rule 9).** A paper stops at ten, and `round`, `revises` and `revised_as` are right.
- **Asking again (rule 12).** The refusals other than `cannot_ask` change nothing either.
- **Links (rule 13).** Any editor can link a referee who has no account and has never reported.
- **Pauses (rule 14).** Ending one takes `"is_paused":false`, and an upgrade keeps it.
- **Upgrades.** An upgrade respells stored names, brings earlier data into line with rules 1, 4 and
  8, and leaves manuscripts that can be revised.
