// Keeps enough offers open for each manuscript. The decisions are made in conflicts.stet,
// panel.stet and waves.stet, and this module gives them the stored facts and saves their answers.
import error
import time { Date }
import server/jobs
import ./conflicts { Author, Byline, Conflict }
import ./names
import ./panel { Need, PanelSize, Reader }
import ./state { adds_no_reviews, database, Invitation, Manuscript, Referee, Search, Stage, State }
import ./terms {
  answers_nothing, are_colleagues, holds, is_open, keeps_records, only_withdraws, can_be_asked,
  describes, has_chance, has_expertise, has_reader, is_candidate, is_impartial, is_qualified,
  lists_panel, would_help, new_offers_fit, has_room, is_offered, wrote_earlier_round,
  has_dropped_out, asks_no_dropouts, is_returning, can_be_asked_again, is_of_use,
}
import ./waves { demand, has_nobody_to_spare, Prospect, supply }

const year = 365 * 24h

// How soon to look again when there were too few people to ask.
const retry_after = 1h

// A manuscript, with what it takes to judge a referee for it on one day.
pub data Paper {
  id: Text,
  manuscript: Manuscript,
  byline: Byline,
  earlier_authors: Set<Text>,
  today: Date,
}

pub fn paper_at(state: State, id: Str, now: Moment) -> Paper {
  claim result.id == id and result.today == time.date(now) and result.is_drawn_from(state)

  manuscript = state.manuscript(id)
  authors = manuscript.authors.map(author => Author {
    id: author,
    workplaces: state.person(author).workplaces,
  })

  earlier_authors =
    Set.of(manuscript.earlier_rounds.flat_map(round => state.manuscript(round).authors))
  Paper { id, manuscript, byline: Byline(authors), earlier_authors, today: time.date(now) }
}

pub spec fn Paper.is_drawn_from(self, state: State) -> Bool {
  state.manuscripts.row(@id) == @manuscript
    and (every person: Text {
      @earlier_authors.has(person) == wrote_earlier_round(state, @id, person)
    })
    and @byline.authors.size == @manuscript.authors.size
    and every i, author in @byline.authors {
      author.id == @manuscript.authors[i]
        and state.people.row(author.id)?.workplaces == author.workplaces
    }
}

pub fn Paper.conflict(self, state: State, referee: Str) -> Conflict? {
  claim if @is_drawn_from(state) {
    (result is none) == is_impartial(state, @id, referee, @today)
  }

  if @earlier_authors.has(referee) { return :author }
  conflicts.find(referee, state.person(referee).workplaces, @byline, state.coauthors, @today)
}

// The manuscript's subjects that the referee is qualified to read.
pub fn Paper.known_to(self, referee: Referee) -> List<Text> {
  claim every subject: Text {
    result.has(subject) == (@manuscript.subjects.has(subject) and referee.subjects.has(subject))
  }

  @manuscript.subjects.filter(subject => referee.subjects.has(subject))
}

// ## The panel

pub fn Paper.readers(self, state: State) -> List<Reader> {
  claim if @is_drawn_from(state) {
    lists_panel(state, @id, @today, result.map(reader => reader.id))
  }

  claim if @is_drawn_from(state) {
    every reader in result { has_expertise(state, @id, reader.id, reader.expertise) }
  }

  state.referees_at(@id, [:accepted, :reported])
    .filter(id => @conflict(state, id) is none)
    .map(id => Reader { id, expertise: @known_to(state.referee(id)) })
}

pub fn Paper.needs(self, state: State) -> List<Need> {
  claim if @is_drawn_from(state) {
    every subject: Text {
      result.has(:reader(subject))
        == (@manuscript.subjects.has(subject) and not has_reader(state, @id, subject, @today))
    }
  }

  claim every empty: PanelSize {
    result.has(:seats(empty)) == (@readers(state).size + empty == @manuscript.panel_size)
  }

  panel.needs(@manuscript.panel_size, @manuscript.subjects, @readers(state))
}

// ## Earlier rounds

// How the referee dropped out of an earlier round, if they did.
fn Paper.dropped_out_as(self, state: State, referee: Str) -> Stage? {
  claim if @is_drawn_from(state) { (result is not none) == has_dropped_out(state, @id, referee) }

  for round in @manuscript.earlier_rounds {
    stage = state.invitations.get((round, referee))?.stage
    if stage is some(:declined | :expired | :removed) { return stage }
  }

  none
}

fn Paper.goes_back_to(self, state: State, referee: Str) -> Bool {
  claim if @is_drawn_from(state) { result == is_returning(state, @id, referee) }

  has_reported = @manuscript.earlier_rounds.any(
    round => state.invitations.get((round, referee))?.stage == :reported
  )
  has_reported and @dropped_out_as(state, referee) is none
}

// ## Who can be asked

pub type Obstacle = already_asked(Stage) | paused | at_limit | has_other_offers | conflict(Conflict)

// Why this referee can't be sent an offer, if they can't.
pub fn Paper.obstacle(self, state: State, id: Str, referee: Referee) -> Obstacle? {
  claim if @is_drawn_from(state) and state.referees.row(id) == referee {
    (result is none) == can_be_asked(state, @id, id, @today)
  }

  if state.invitations.get((@id, id)) is some(earlier) and not earlier.stage.may_ask_again {
    return :already_asked(earlier.stage)
  }

  if @dropped_out_as(state, id) is some(stage) { return :already_asked(stage) }
  if @conflict(state, id) is some(conflict) { return :conflict(conflict) }
  if referee.is_paused { return :paused }

  reviews = state.count(id, :accepted)
  if reviews >= referee.limit { return :at_limit }

  // Open offers count too, so that only a returning referee is sent more than they could accept.
  is_booked = reviews + state.count(id, :offered) >= referee.limit
  if is_booked and not @goes_back_to(state, id) { return :has_other_offers }
  none
}

pub fn chance_of(state: State, id: Str, referee: Referee) -> waves.Chance {
  claim if state.referees.row(id) == referee { has_chance(state, id, result) }

  accepted = referee.earlier_acceptances + state.count(id, :accepted) + state.count(id, :reported)
  refused = referee.earlier_refusals + state.count(id, :declined) + state.count(id, :expired)
  waves.chance(u32(accepted), u32(refused))
}

pub fn recent_offers(state: State, id: Str, now: Moment) -> Size {
  state.offers_since(id, now - year)
}

pub fn Paper.prospect(self, state: State, id: Str, referee: Referee) -> Prospect {
  claim result.id == id
  claim if @is_drawn_from(state) and state.referees.row(id) == referee {
    describes(state, @id, result)
  }

  is_back = @goes_back_to(state, id)
  chance = if is_back { waves.certain } else { chance_of(state, id, referee) }
  Prospect { id, expertise: @known_to(referee), chance, is_returning: is_back }
}

fn Paper.experts(self, state: State) -> Set<Text> {
  proved require @is_drawn_from(state)
  claim every referee: Text {
    result.has(referee) == any subject: Text { is_qualified(state, @id, referee, subject) }
  }

  var found = Set<Text>()
  for subject in @manuscript.subjects { found.extend(state.experts_in(subject)) }
  found
}

// Those who know one of the subjects and can be asked.
fn Paper.candidates(self, state: State) -> List<Prospect> {
  proved require @is_drawn_from(state)
  claim result.all_distinct(it => it.id)
  claim every it in result {
    is_candidate(state, @id, it.id, @today) and describes(state, @id, it)
  }

  claim every referee: Text {
    if is_candidate(state, @id, referee, @today) {
      any it in result { it.id == referee }
    }
  }

  experts = @experts(state)

  var found = List<Prospect>()
  for id in experts {
    invariant every it in found { not _rest.has(it.id) }

    referee = state.referee(id)
    if @obstacle(state, id, referee) is none { found.push(@prospect(state, id, referee)) }
  }

  found
}

// Puts the best choices last. They meet the most needs, then were asked least in the past year,
// which spreads the work, and then are likeliest to accept.
fn ranked(state: State, needs: [Need], candidates: [Prospect], now: Moment) -> List<Prospect> {
  claim is_permutation(result, candidates)

  scored = candidates.map(candidate => {
    served = needs.count(need => need.is_served_by(candidate.expertise))
    (served, recent_offers(state, candidate.id, now), candidate)
  })

  prove scored.map(entry => entry.2) == candidates
  best_first = scored.sorted_by(((served, asked, it)) => (-served, asked, -it.chance, it.id[..]))
  best_first.map(entry => entry.2).reversed()
}

// ## Waves

// Brings the manuscript's offers into line with what its panel needs. Call it whenever either has
// changed.
pub fn advance(edit state: State, id: Str, now: Moment) {
  claim offers_are_impartial(old state, state, time.date(now))
  claim new_offers_fit(old state, state) and asks_no_dropouts(old state, state)
  claim adds_no_reviews(old state, state)
  claim keeps_records(old state, state) and answers_nothing(old state, state)
  claim every referee: Text {
    if holds(state, id, referee) {
      is_open(old state, id) and is_impartial(old state, id, referee, time.date(now))
    }
  }

  claim every other: Text {
    every referee: Text {
      if other != id and holds(state, other, referee) {
        state.invitations.row((other, referee)) == (old state).invitations.row((other, referee))
      }
    }
  }

  paper = paper_at(state, id, now)
  paper.expire_offers(edit state, now)
  if paper.manuscript.is_closed {
    withdraw(edit state, id, state.holders(id), :not_needed)
    state.look_at(id, none)
    return
  }

  paper.withdraw_conflicted(edit state, state.holders(id))
  needs = paper.needs(state)
  paper.withdraw_needless(edit state, needs)
  paper.open_wave(edit state, now)
  state.look_at(id, paper.next_look(state, needs, now))
}

spec fn offers_are_impartial(before: State, after: State, today: Date) -> Bool {
  every key: (Text, Text) {
    if after.invitations.row(key)?.stage == :offered
        and after.invitations.row(key) != before.invitations.row(key) {
      is_impartial(before, key.0, key.1, today)
    }
  }
}

// Advances each manuscript when its time comes, for as long as the server runs.
pub fn keep_advancing() {
  jobs.when_due(
    database,
    state => state.searches.times(it => it.next_look),
    (state, tx, id) => advance(edit state, id, tx.now),
  )
}

fn Paper.expire_offers(self, edit state: State, now: Moment) {
  claim only_withdraws(old state, state)
  claim adds_no_reviews(old state, state)

  for id in state.referees_at(@id, [:offered]) {
    if state.invitation(@id, id).stage_at(now) is :expired { state.set_stage(@id, id, :expired) }
  }
}

// Takes the manuscript back from these referees, for this reason.
fn withdraw(edit state: State, id: Str, referees: [Text], reason: Stage) {
  require reason is :conflicted | :not_needed
  proved require every referee in referees { holds(state, id, referee) }
  claim only_withdraws(old state, state)
  claim adds_no_reviews(old state, state)
  claim every referee: Text {
    holds(state, id, referee) == (holds(old state, id, referee) and not referees.has(referee))
  }

  for done, withdrawn in referees {
    invariant every referee: Text {
      holds(state, id, referee)
        == (holds(old state, id, referee) and not referees[..done].has(referee))
    }

    state.set_stage(id, withdrawn, reason)
  }
}

fn Paper.withdraw_conflicted(self, edit state: State, suspects: [Text]) {
  proved require @is_drawn_from(state)
  claim only_withdraws(old state, state)
  claim adds_no_reviews(old state, state)

  // It takes the paper from every suspect who has a conflict, and from nobody else.
  claim every referee: Text {
    holds(state, @id, referee)
      == (holds(old state, @id, referee)
        and (not suspects.has(referee) or is_impartial(old state, @id, referee, @today)))
  }

  conflicted =
    state.holders(@id).filter(id => suspects.has(id) and @conflict(state, id) is not none)
  withdraw(edit state, @id, conflicted, :conflicted)
}

fn Paper.invited(self, state: State) -> List<Prospect> {
  claim result.all_distinct(it => it.id)
  claim if @is_drawn_from(state) {
    every it in result { describes(state, @id, it) }
  }

  claim every referee: Text {
    result.any(it => it.id == referee) == (state.invitations.row((@id, referee))?.stage == :offered)
  }

  state.referees_at(@id, [:offered]).map(id => @prospect(state, id, state.referee(id)))
}

// A returning referee is wanted whatever the panel needs, so long as they know one of the subjects.
fn is_wanted(invitee: Prospect, needs: [Need]) -> Bool {
  not invitee.expertise.is_empty()
    and (invitee.is_returning or needs.any(need => need.is_served_by(invitee.expertise)))
}

// Takes back each offer whose acceptance would add nothing.
fn Paper.withdraw_needless(self, edit state: State, needs: [Need]) {
  claim only_withdraws(old state, state)
  claim adds_no_reviews(old state, state)

  for invitee in @invited(state) {
    if not is_wanted(invitee, needs) { state.set_stage(@id, invitee.id, :not_needed) }
  }
}

// Whom to ask now. It's nobody if the offers that are open are enough to expect a panel.
fn Paper.next_wave(self, state: State, now: Moment) -> List<Prospect> {
  proved require @is_drawn_from(state)
  claim result.all_distinct(it => it.id)
  claim every it in result {
    is_candidate(state, @id, it.id, @today) and describes(state, @id, it)
  }

  claim has_nobody_to_spare(result, @needs(state), @invited(state))

  // Unless the open offers are enough, every returning referee who can be asked is.
  claim if waves.is_enough(@needs(state), @invited(state)) {
    result.is_empty()
  } else {
    every referee: Text {
      if is_candidate(state, @id, referee, @today) and is_returning(state, @id, referee) {
        any it in result { it.id == referee }
      }
    }
  }

  // Each need can be expected to be met, or else everyone who could help is asked.
  claim every need in @needs(state) {
    supply(need, @invited(state)) + supply(need, result) >= demand(need) or every referee: Text {
      if is_candidate(state, @id, referee, @today) and would_help(state, @id, referee, need) {
        any it in result { it.id == referee }
      }
    }
  }

  (needs, invited) = (@needs(state), @invited(state))
  if waves.is_enough(needs, invited) { return [] }

  candidates = @candidates(state)
  in_order = ranked(state, needs, candidates, now)
  prove every need in needs {
    every referee: Text {
      if is_candidate(state, @id, referee, @today) and would_help(state, @id, referee, need) {
        any it in in_order { it.id == referee and need.is_served_by(it.expertise) }
      }
    }
  }

  waves.choose(needs, invited, in_order)
}

fn Paper.open_wave(self, edit state: State, now: Moment) {
  proved require @is_drawn_from(state)
  claim offers_are_impartial(old state, state, @today)
  claim new_offers_fit(old state, state) and asks_no_dropouts(old state, state)
  claim keeps_records(old state, state) and answers_nothing(old state, state)
  claim adds_no_reviews(old state, state)

  // The wave is sent its offers, and no other invitation changes.
  spec chosen = @next_wave(old state, now)
  claim every it in chosen { state.invitations.row((@id, it.id))?.stage == :offered }
  claim every key: (Text, Text) {
    state.invitations.row(key) == (old state).invitations.row(key)
      or (key.0 == @id and any it in chosen { it.id == key.1 })
  }

  wave = @next_wave(state, now)
  prove every it in wave { has_room(state, it.id) }
  if wave.is_empty() { return }

  number = state.search(@id).waves + 1
  state.searches.put(@id, Search { ..state.search(@id), waves: number })
  for done, invitee in wave {
    invariant every it in wave[..done] { is_offered(state, @id, it.id) }
    invariant adds_no_reviews(old state, state)
    invariant every key: (Text, Text) {
      state.invitations.row(key) == (old state).invitations.row(key)
        or (key.0 == @id and any it in wave[..done] { it.id == key.1 })
    }

    state.offer(@id, invitee.id, number, now)
  }
}

fn Paper.next_look(self, state: State, needs: [Need], now: Moment) -> Moment? {
  var times = state.referees_at(@id, [:offered]).map(id => state.invitation(@id, id).deadline())
  if not waves.is_enough(needs, @invited(state)) { times.push(now + retry_after) }

  // Someone who has reported may rejoin the panel when a coauthorship lapses, with no edit to say
  // so. If they have another conflict too, the look on that day finds it.
  for id in state.referees_at(@id, [:reported]) {
    if @conflict(state, id) is some(:coauthor(_, last_on))
        and conflicts.lapses_on(last_on) is some(day) {
      times.push(day.start_of_day())
    }
  }

  times.min()
}

// ## Asking again

// Why an editor can't ask a referee again.
pub table Refusal | reason: error.Sentence {
  offered         | "they have an open offer of that manuscript already"
  accepted        | "they have accepted that manuscript already"
  reported        | "they have reported on that manuscript already"
  dropped_out     | "they declined, didn't answer or were removed in an earlier round"
  conflict        | "they have a conflict of interest"
  paused          | "they have paused new offers"
  at_limit        | "they have as many reviews as their limit allows"
  no_answer       | "they haven't declined, let an offer expire or been removed, so only a wave asks them"
  not_needed      | "the panel lacks nothing that they would add"
}

fn Paper.refusal(self, state: State, id: Str, now: Moment) -> Refusal? {
  proved require @is_drawn_from(state) and @today == time.date(now)
  claim (result is none)
    == (can_be_asked_again(state, @id, id, now) and is_of_use(state, @id, id, @needs(state)))

  referee = state.referee(id)
  stage = state.invitations.get((@id, id)).map(invitation => invitation.stage_at(now))
  if stage == :offered { return :offered }
  if stage == :accepted { return :accepted }
  if stage == :reported { return :reported }

  // Someone who dropped out keeps that standing whatever else is in the way, so look at it all.
  if @dropped_out_as(state, id) is not none { return :dropped_out }
  if @conflict(state, id) is not none { return :conflict }
  if referee.is_paused { return :paused }
  if state.count(id, :accepted) >= referee.limit { return :at_limit }
  if stage is not some(:declined | :expired | :removed) { return :no_answer }

  invitee = @prospect(state, id, referee)
  prove if invitee.expertise.first() is some(subject) { is_qualified(state, @id, id, subject) }
  if not is_wanted(invitee, @needs(state)) { return :not_needed }
  none
}

// Puts a new offer in place of the referee's old answer. It doesn't call `advance`, which might
// open a wave, so it has to see to the new deadline itself.
pub fn ask_again(edit state: State, id: Str, referee: Str, now: Moment) {
  spec needs = paper_at(old state, id, now).needs(old state)
  claim succeeds
    == (can_be_asked_again(old state, id, referee, now)
      and is_of_use(old state, id, referee, needs))
  claim if fails { identical(state, old state) }
  claim keeps_records(old state, state) and adds_no_reviews(old state, state)
  claim new_offers_fit(old state, state) and asks_no_dropouts(old state, state)

  // The referee has a new offer, under the latest wave's number, and no other invitation changes.
  claim if succeeds {
    state.invitations.row((id, referee)) is some(it)
      and it.stage is :offered
      and it.offered_at == now
      and (old state).searches.row(id)?.waves == it.wave
      and state.searches.row(id)?.waves == it.wave
  }

  claim if succeeds {
    state.invitations.differs_only_at((old state).invitations, (id, referee))
  }

  if paper_at(state, id, now).refusal(state, referee, now) is some(refusal) { fail refusal }

  search = state.search(id)
  state.offer(id, referee, search.waves, now)
  deadline = state.invitation(id, referee).deadline()
  state.look_at(id, min(search.next_look else deadline, deadline))
}

// ## When a referee's room or chance changes

// Call this when the referee has accepted a review or changed their limit. If that leaves no room,
// it takes back their offers. The next waves are left to `keep_advancing`.
pub fn recheck_room(edit state: State, referee: Str, now: Moment) {
  claim adds_no_reviews(old state, state)
  claim only_withdraws(old state, state)
  claim if has_room(old state, referee) {
    identical(state, old state)
  } else {
    every id: Text { not is_offered(state, id, referee) }
  }

  if state.count(referee, :accepted) < state.referee(referee).limit { return }

  ids = state.manuscripts_at(referee, [:offered])
  for done, id in ids {
    invariant every other: Text {
      if is_offered(state, other, referee) { ids[done..].has(other) }
    }

    has_run_out = state.invitation(id, referee).stage_at(now) is :expired
    state.set_stage(id, referee, if has_run_out { :expired } else { :no_room })
    state.look_at(id, now)
  }
}

// If a change has lowered a referee's chance, the manuscripts that are on offer to them may no
// longer have enough offers. This has `keep_advancing` look at each.
pub fn recheck_chances(before: State, edit after: State, now: Moment) {
  claim identical(after, State { ..old after, searches: after.searches })
  claim every id: Text {
    after.searches.row(id)?.waves == (old after).searches.row(id)?.waves
  }

  var due = Set<Text>()
  for id in referees_with_changed_invitations(before, after) {
    referee = after.referee(id)
    if chance_of(after, id, referee) < chance_of(before, id, referee) {
      due.extend(after.manuscripts_at(id, [:offered]))
    }
  }

  for id in due { after.look_at(id, now) }
}

fn referees_with_changed_invitations(before: State, after: State) -> Set<Text> {
  var referees = Set<Text>()
  _ = after.invitations.all_changes(before.invitations, ((_, referee), _, _) => {
    referees.add(referee)
    true
  })

  referees
}

// ## When the records change

// Call this when these people's workplaces, coauthors or subjects have changed.
pub fn recheck_referees(edit state: State, people: [Text], now: Moment) {
  claim adds_no_reviews(old state, state)
  claim only_withdraws(old state, state)
  claim every id: Text {
    every person in people {
      if holds(state, id, person) and is_open(old state, id) {
        is_impartial(old state, id, person, time.date(now))
      }
    }
  }

  ids = people.flat_map(person => state.manuscripts_at(person, [:offered, :accepted, :reported]))
  for id in Set.of(ids).keys() { recheck(edit state, id, people, now) }
}

// Call this when someone's workplaces have changed.
pub fn recheck_author(edit state: State, author: Str, now: Moment) {
  claim adds_no_reviews(old state, state)
  claim only_withdraws(old state, state)
  claim every id: Text {
    if (old state).manuscripts.row(id) is some(manuscript) and manuscript.authors.has(author) {
      is_free_of_colleagues(old state, state, id, author)
    }
  }

  ids = state.manuscripts_by(author)
  for done, id in ids {
    invariant only_withdraws(old state, state)
    invariant every earlier in ids[..done] {
      is_free_of_colleagues(old state, state, earlier, author)
    }

    colleagues = state.holders(id).filter(referee => share_a_workplace(state, referee, author))
    recheck(edit state, id, colleagues, now)
  }
}

fn share_a_workplace(state: State, one: Str, other: Str) -> Bool {
  claim result == are_colleagues(state, one, other)

  workplaces = state.person(other).workplaces
  state.person(one).workplaces.any(place => names.has_match(workplaces, place))
}

spec fn is_free_of_colleagues(before: State, after: State, id: Text, author: Text) -> Bool {
  every referee: Text {
    if holds(after, id, referee) and is_open(before, id) {
      not are_colleagues(before, referee, author)
    }
  }
}

// A conflict takes effect in this change. One edit can touch many manuscripts, so only the
// `suspects`, whom it may have given a conflict, are compared with all of the authors. The next
// waves are left to `keep_advancing`, which gives each a change of its own.
pub fn recheck(edit state: State, id: Str, suspects: [Text], now: Moment) {
  claim adds_no_reviews(old state, state)
  claim only_withdraws(old state, state)

  // Nobody holds a manuscript that's closed.
  claim every referee in suspects {
    if holds(state, id, referee) and is_open(old state, id) {
      is_impartial(old state, id, referee, time.date(now))
    }
  }

  if state.manuscript(id).is_closed { return }

  paper_at(state, id, now).withdraw_conflicted(edit state, suspects)
  state.look_at(id, now)
}
