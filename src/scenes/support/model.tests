// A slow, plain model of the journal, written from SPEC.md and NOTES.md. It uses none of the
// server's code. It doesn't choose waves, but can say whether one is right.
import ./coauthor_model { Coauthorship, Coauthorships, pairs }

pub data Person {
  lab: Text,
  knows: List<Text>,
  limit: Int,
  earlier_acceptances: Int,
  earlier_refusals: Int,
  is_paused: Bool = false,
}

pub data Invitation { stage: Text, wave: Int, weeks_old: Int = 0, comments: Text? = none }

pub data Manuscript {
  id: Text,
  authors: List<Text>,
  subjects: List<Text>,
  seats: Int,
  entered_on: Text,
  is_closed: Bool = false,
  invitations: Map<Text, Invitation> = Map(),
  first_id: Text,  // that of its first round, which all of its rounds share
  round: Int = 1,
}

// The panel lacks this many people who know one of these subjects.
pub data Need { subjects: List<Text>, people: Int }

// A history is too short for a coauthorship to stop being recent, or for an offer to be a year old.
pub data Model {
  people: Map<Text, Person> = Map(),
  manuscripts: List<Manuscript> = [],
  coauthorships: Coauthorships = Coauthorships {},
  editor_is: Text? = none,  // the person, for the one editor who isn't the chief
}

pub fn Manuscript.stage_of(self, who: Str) -> Text {
  @invitations.get(who)?.stage else "never_asked"
}

pub fn Manuscript.at_stage(self, stage: Str) -> List<Text> {
  @invitations.keys().filter(who => @stage_of(who) == stage).sorted()
}

pub fn Manuscript.is_held_by(self, who: Str) -> Bool { @stage_of(who) is "offered" | "accepted" }

pub fn Model.count(self, who: Str, stage: Str) -> Int {
  @manuscripts.count(manuscript => manuscript.stage_of(who) == stage)
}

// ## Rounds

pub fn Model.rounds(self, manuscript: Manuscript) -> List<Manuscript> {
  @manuscripts.filter(it => it.first_id == manuscript.first_id)
}

pub fn Model.earlier_rounds(self, manuscript: Manuscript) -> List<Manuscript> {
  @manuscripts.filter(it => it.first_id == manuscript.first_id and it.round < manuscript.round)
}

// How they dropped out of an earlier round, if they did.
fn Model.dropped_out(self, manuscript: Manuscript, who: Str) -> Text? {
  stages = @earlier_rounds(manuscript).map(it => it.stage_of(who))
  stages.first_where(stage => stage is "declined" | "expired" | "removed")
}

pub fn Model.is_returning(self, manuscript: Manuscript, who: Str) -> Bool {
  @dropped_out(manuscript, who) is none
    and @earlier_rounds(manuscript).any(it => it.stage_of(who) == "reported")
}

// ## Conflicts

pub fn Model.write_together(edit self, people: [Text], on: Str, manuscript: Str? = none) {
  for pair in pairs(people) { @coauthorships.record(pair, on, manuscript) }
}

// Returns false if the service should refuse.
pub fn Model.remove_coauthorship(edit self, mistake: Coauthorship) -> Bool {
  open = @manuscripts.filter(manuscript => {
    not manuscript.is_closed
      and pairs(manuscript.authors).has(mistake.pair)
      and manuscript.entered_on == mistake.on
  })

  @coauthorships.remove(mistake, open.map(manuscript => manuscript.id))
}

pub fn Model.has_conflict(self, manuscript: Manuscript, who: Str) -> Bool {
  @earlier_rounds(manuscript).any(it => it.authors.has(who)) or manuscript.authors.any(author => {
    author == who
      or @people[author].lab == @people[who].lab
      or @coauthorships.list().any(it => it.pair == (who, author) or it.pair == (author, who))
  })
}

// ## Panels

pub fn Model.panel(self, manuscript: Manuscript) -> List<Text> {
  readers = manuscript.at_stage("accepted") + manuscript.at_stage("reported")
  readers.filter(who => not @has_conflict(manuscript, who)).sorted()
}

pub fn Model.unread(self, manuscript: Manuscript) -> List<Text> {
  manuscript.subjects.filter(
    subject => not @panel(manuscript).any(who => @people[who].knows.has(subject))
  )
}

pub fn Model.empty_seats(self, manuscript: Manuscript) -> Int {
  max(manuscript.seats - @panel(manuscript).size, 0)
}

pub fn Model.status(self, manuscript: Manuscript) -> Text {
  if manuscript.is_closed { return "closed" }
  if @empty_seats(manuscript) == 0 and @unread(manuscript).is_empty() {
    "complete"
  } else {
    "searching"
  }
}

pub fn Model.needs(self, manuscript: Manuscript) -> List<Need> {
  if manuscript.is_closed { return [] }

  var needs = @unread(manuscript).map(subject => Need { subjects: [subject], people: 1 })
  if @empty_seats(manuscript) > 0 {
    needs.push(Need { subjects: manuscript.subjects, people: @empty_seats(manuscript) })
  }

  needs
}

pub fn Model.knows_any(self, who: Str, subjects: [Text]) -> Bool {
  @people[who].knows.any(subject => subjects.has(subject))
}

fn Model.could_help(self, manuscript: Manuscript, who: Str) -> Bool {
  @needs(manuscript).any(need => @knows_any(who, need.subjects))
}

// Ends each offer or review that the service should take back by itself.
pub fn Model.withdraw(edit self) {
  for at in 0..@manuscripts.size {
    for who in @people.keys() {
      if @reason_to_withdraw(@manuscripts[at], who) is some(stage) {
        @manuscripts[at].invitations[who].stage = stage
      }
    }
  }
}

fn Model.reason_to_withdraw(self, manuscript: Manuscript, who: Str) -> Text? {
  if not manuscript.is_held_by(who) { return none }
  if manuscript.is_closed { return "not_needed" }
  if @has_conflict(manuscript, who) { return "conflicted" }
  if manuscript.stage_of(who) == "accepted" { return none }
  if manuscript.invitations[who].weeks_old >= 2 { return "expired" }
  if @count(who, "accepted") == @people[who].limit { return "no_room" }
  if @is_returning(manuscript, who) and @knows_any(who, manuscript.subjects) { return none }
  if @could_help(manuscript, who) { none } else { "not_needed" }
}

// ## Waves

pub fn Model.chance(self, manuscript: Manuscript, who: Str) -> Int {
  if @is_returning(manuscript, who) { return 1000 }

  person = @people[who]
  accepted = person.earlier_acceptances + @count(who, "accepted") + @count(who, "reported")
  refused = person.earlier_refusals + @count(who, "declined") + @count(who, "expired")
  max((1000 * (accepted + 1)).ceil_div(accepted + refused + 3), 50)
}

pub fn Model.standing(self, manuscript: Manuscript, who: Str) -> Text {
  stage = manuscript.stage_of(who)
  if stage is not "never_asked" | "conflicted" | "not_needed" | "no_room" { return stage }
  if @dropped_out(manuscript, who) is some(how) { return how }
  if @has_conflict(manuscript, who) { return "conflict" }
  if @people[who].is_paused { return "paused" }

  room = @people[who].limit - @count(who, "accepted")
  if room <= 0 { return "at_limit" }
  if room <= @count(who, "offered") and not @is_returning(manuscript, who) {
    return "has_other_offers"
  }

  if @could_help(manuscript, who) { "in_reserve" } else { "not_needed" }
}

// Only someone who is "in_reserve" may be sent an offer, unless they're returning.
pub fn Model.may_be_asked(self, manuscript: Manuscript, who: Str) -> Bool {
  match @standing(manuscript, who) {
    "in_reserve" => true
    "not_needed" => @is_returning(manuscript, who) and @knows_any(who, manuscript.subjects)
    else => false
  }
}

// Whether an editor may send a new offer in place of their answer to this round.
pub fn Model.may_be_asked_again(self, manuscript: Manuscript, who: Str) -> Bool {
  if manuscript.stage_of(who) is not "declined" | "expired" | "removed" { return false }

  // It has to be an offer that the service wouldn't take straight back.
  var trial = copy manuscript
  trial.invitations[who] = Invitation { stage: "offered", wave: 0 }
  not @people[who].is_paused and @reason_to_withdraw(trial, who) is none
}

// Whether offers to these people would be too few to expect a need that `who` could meet, or any
// need at all if `who` is returning.
pub fn Model.is_wanted(self, manuscript: Manuscript, who: Str, offered: [Text]) -> Bool {
  @needs(manuscript).any(need => {
    helpers = offered.filter(other => @knows_any(other, need.subjects))
    (@knows_any(who, need.subjects) or @is_returning(manuscript, who))
      and helpers.sum(other => @chance(manuscript, other)) < 1000 * need.people
  })
}

// Those who haven't been asked, though they could be and the open offers aren't enough.
pub fn Model.overlooked(self, manuscript: Manuscript) -> List<Text> {
  @people.keys().filter(who => {
    @may_be_asked(manuscript, who) and @is_wanted(manuscript, who, manuscript.at_stage("offered"))
  })
}
