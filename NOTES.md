# Notes

## Rules that must always hold
1. Nobody is offered, or goes on reviewing, a paper by themselves, a current colleague or a recent
   coauthor. A round is judged by its own authors, and an earlier round's authors can't review it.
2. A referee never has more accepted reviews than the limit that they stated.
3. A panel is complete only when it has the required number of people, and every subject has a
   qualified reader.
4. A wave is enough to expect such a panel, if there are enough referees. It has every returning
   referee who can be asked, and nobody else to spare.
5. Only the invited referee can accept, decline or report, and a report is never changed or lost.
6. A referee sees only the papers offered to them, and never who else was asked or what they wrote.
7. No editors' route for manuscripts shows or changes a manuscript at the request of someone
   recorded as an author of any of its paper's rounds, earlier or later.
8. Nobody whose accepted reviews are at their limit has an open offer.
9. A paper's rounds form one unbranched line, and only the latest can be open.
10. Nobody who declined, didn't answer or was removed in one round is offered a later one. An answer
    that was canceled while its round was open doesn't count.
11. Only an editor's request cancels an answer, and only for the referee whom it names.
12. A request to ask someone again changes nothing if it's refused.
13. Only the chief can take a referee's account away, or give an account the reports that another
    account wrote.
14. A pause ends only when the referee says so.

## Other rules

**Waves**
- A panel is expected on average: the chances of the open offers add up to the empty seats, and to
  one reader for each subject that lacks one.
- A referee's chance is (acceptances + 1) / (answers + 3), rounded up to a thousandth, and at least
  5%. An expired offer counts as a refusal, and one that was taken back doesn't count.
- A wave prefers those who meet the most of the panel's needs, then those with the fewest offers in
  the past year, then the likeliest to accept.
- An offer counts toward the past year for 365 days, however it ended. Being asked twice about one
  manuscript counts once, from the later offer.
- A wave is opened as soon as the open offers aren't enough, whether an offer ended, the needs
  changed or a chance fell, and whatever made it fall. It may follow within seconds. If there are
  too few people to ask, the service looks again every hour.
- An offer is open for 14 days. An accepted review has no deadline, but an editor can remove the
  referee, and the referee can still decline.
- An offer is taken back (`not_needed`) once accepting it would add nothing to the panel. A
  returning referee's stays open for as long as they know one of the subjects, unless it ends in
  another way.
- No wave asks someone about a manuscript again once they've declined, not answered or been removed.
  Someone whose offer the service took back may be asked again.
- The service sends no mail. A referee is sent offers even before they have an account, so an
  editor has to tell them.

**Asking again**
- An editor may send a new offer to someone who declined this round, didn't answer it or was removed
  from it, as often as it's needed. An offer counts as unanswered from the moment of its deadline.
- That cancels the old answer for good, even if the new offer is taken back. It no longer counts in
  their chance, or keeps them from later waves and rounds.
- The offer is like any other, with 14 days from the request, but it isn't a wave. It shows the
  latest wave's number, and ends nobody else's offer.
- It's refused for someone who has paused, or whose offer would at once be `not_needed`. So a
  returning referee can be asked again even when the panel is complete.
- It's also refused for someone who has a conflict (rule 1), is at their limit (rule 8) or dropped
  out of an earlier round (rule 10), whatever their standing.
- An unknown referee gets 404 even if the manuscript is closed.

**Rounds**
- Revising a manuscript closes it, if it's open, and enters the next round in the same step. Each
  can be revised once, and a paper has up to ten rounds.
- A round is a manuscript of its own. Its panel starts empty, its waves count from 1, its offers and
  answers count in the referees' records, and its authors become coauthors on its day.
- Someone who declined, didn't answer or was removed in an earlier round has that standing in every
  later one, even if they once reported or now have a conflict. An offer that a revision takes back
  before its deadline doesn't count as unanswered.
- Anyone else who reported on an earlier round is returning, whether or not they can be asked, and
  whatever they answer in this round. Their chance counts as 1,000 for this round alone.
- A returning referee is asked whenever the open offers aren't enough, needed or not. So one who
  becomes free while the offers are enough waits for the next wave.
- With each round, a referee sees its number and their own reports on earlier rounds.

**Limits**
- A limit counts the reviews that a referee has accepted and not yet reported.
- An editor enters the first limit, and after that only the referee changes it.
- A new offer goes only to someone whose reviews and open offers together are under their limit.
  For a returning referee, or one whom an editor asks again, only the reviews count.
- A limit can't be lowered below the reviews that the referee holds. They can pause new offers
  instead. Pausing, or lowering a limit so that room remains, leaves open offers open.
- When a referee's reviews come to equal their limit, all their open offers are taken back at once
  (`no_room`), and those manuscripts get any wave that they need within seconds. An offer that's
  already past its deadline expires instead.

**Conflicts and panels**
- A coauthor is recent for 48 months, counting the day itself. A date in the future is recent.
- Someone who has accepted keeps their seat even if they no longer know any of the subjects.
- A panel may be larger than required, when its seats are taken and a subject still lacks a reader.
- A conflict that comes up later takes back an offer or an accepted review at once (`conflicted`).
  A report is kept, but its writer doesn't count toward the panel while the conflict lasts.
- When that conflict ends, each offer that then adds nothing is `not_needed` within seconds. A
  coauthorship lapses at midnight UTC. If the service is down then, this happens when it starts, but
  an offer that's past its deadline by then expires.
- Before any request is served, an upgrade takes manuscripts from colleagues who were missed, and
  offers from referees who are at their limit.
- A manuscript is one coauthorship for each pair of its authors, from the day that it's entered,
  however it's corrected. Putting an author back records it again only if an editor removed one of
  that day which may have been this one, and each removal is made up for once.
- A removal takes away one coauthorship, so one that's entered twice has to be removed twice. A pair
  has to be left one from the day of each open manuscript that lists them both.
- Data from the first release has only each pair's latest coauthorship. An author who was left off a
  manuscript before the service counted removals is recorded again on being put back.
- Authors and coauthors have to be recorded as people first. Editors give each person one id.
- Workplaces and subjects are stored, shown and compared in one plain spelling. It's in lower case,
  without extra spaces, full-width letters, or invisible or control characters, and has one style of
  dash, apostrophe (U+02B9, U+02BB to U+02BF and ‚ ‛ ‹ › included) and quote (U+02BA and « » ‟
  included). The Turkish ı and İ count as i. A new name with nothing visible in it is refused.
  Workplaces also match when they differ only in spaces, punctuation, symbols or accents on Latin
  letters (ø, ł and đ included), unless nothing else is left. A conflict gives the author's spelling.
- Panels and reasons are worked out from today's records, so a complete panel can reopen until its
  manuscript is closed.
- Closing a manuscript is final, and takes back its offers and its unreported reviews.

**Access**
- Anyone can make an account, which opens nothing until an editor links it to a referee or the
  chief makes it an editor's. The editor has to find out whose account it is first.
- Any editor may link an account, even their own, to a referee who has no account and has never
  reported, even if the chief removed an earlier link. Any other change of a link is for the chief,
  and another editor gets 403, unless the request changes nothing or is refused for another reason.
- Offers, reviews, reports and a pause belong to the referee, and go to whichever account is linked.
  An account loses its access as soon as its link is removed.
- Only the chief says which person an account is, the chief's own included. That outlasts dismissal
  and reappointment, and may come before the appointment. Several accounts may be one person. A link
  to a referee doesn't say who an account is.
- To an editor, a manuscript that lists their person as an author doesn't exist, open or closed, and
  nor do its other rounds. They can't enter, correct or revise one so that it lists them. Their
  colleagues' papers stay visible.
- Editors are trusted with the records of people and referees, their counts included.
  What an editor does to those, or to another manuscript, still brings their own paper any conflict
  or wave that follows from it. Rule 7 is about the paper that a request names, so entering another
  can make two people coauthors, and take the editor's own paper from one of them.
- Nobody can dismiss a chief, and starting with a new CHIEF_NAME adds another.
- A referee who forgets their password makes a new account, and the chief links that instead.
- A referee can tell that their own offer was taken back, or that it came late, and so guess that
  someone has answered. They can't tell who.
- A referee sees the authors' names with an offer, and the link to the full text only between
  accepting and reporting.

**Sizes**
- A manuscript has up to 100 authors, 10 subjects and 10 seats. A person has up to 10 workplaces,
  and a referee up to 50 subjects and a limit of up to 1,000. A report has up to 100,000 bytes, and
  a request up to 256 KiB.
- A huge coauthorship of busy referees may get 422, and then has to be entered in smaller groups.
