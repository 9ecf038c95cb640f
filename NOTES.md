# Notes

## Rules that must always hold
1. Nobody is offered, or goes on reviewing, a paper by themselves, a current colleague or a recent
   coauthor. A round is judged by its own authors, and an earlier round's authors can't review it.
2. A referee never has more accepted reviews than the limit that they stated.
3. A panel is complete only when it has the required number of people, and every subject has a
   qualified reader.
4. A wave is enough to expect such a panel, if there are enough referees. It has every returning
   referee who can be asked, and nobody else to spare.
5. Only the invited referee can accept, decline or report, and a report is never changed or lost.
6. A referee sees only the papers offered to them, and never who else was asked or what they wrote.
7. No editors' route for manuscripts shows or changes a manuscript at the request of someone
   recorded as an author of any of its paper's rounds, earlier or later.
8. Nobody whose accepted reviews are at their limit has an open offer.
9. A paper's rounds form one unbranched line, and only the latest can be open.
10. Nobody who declined, didn't answer or was removed in one round is offered a later one. An answer
    that was canceled while its round was open doesn't count.
11. Only an editor's request cancels an answer, and only for the referee whom it names.
12. A request to ask someone again changes nothing if it's refused.
13. Only the chief can take a referee's account away, or give an account the reports that another
    account wrote.
14. A pause ends only when the referee says so.

## Other rules

**Waves**
- A panel is expected on average: the chances of the open offers add up to the empty seats, and to
  one reader for each subject that lacks one.
- A referee's chance is (acceptances + 1) / (answers + 3), rounded up to a thousandth, and at least
  5%. An expired offer counts as a refusal, and one that was taken back doesn't count.
- A wave prefers those who meet the most of the panel's needs, then those with the fewest offers in
  the past year, then the likeliest to accept.
- An offer counts toward the past year for 365 days, however it ended. Being asked twice about one
  manuscript counts once, from the later offer.
- A wave is opened within seconds of the open offers falling short, whether an offer ended, the
  needs changed or a chance fell.
- An offer is over exactly 14 days after it's sent. An accepted review has no deadline, and the
  referee can still decline it.
- An offer is taken back (`not_needed`) once accepting it would add nothing to the panel. For a
  returning referee, that's only once they know none of the subjects. A wave may again ask anyone
  whose offer the service took back.

**Asking again**
- An editor may ask someone again as often as it's needed. That cancels the old answer for good,
  even if the new offer is taken back. The offer shows the latest wave's number.
- An unknown referee gets 404 even if the manuscript is closed.

**Rounds**
- Each round's panel starts empty, its waves count from 1, and its offers and answers count in the
  referees' records. A round that's closed can still be revised.
- Someone who dropped out of an earlier round has that standing even if they once reported or now
  have a conflict. An offer that a revision takes back before its deadline isn't unanswered.
- A referee is returning whether or not they can be asked, and whatever they answer in this round.
  Their chance counts as 1,000 for this round alone.

**A referee's limit**
- A limit counts the reviews that a referee has accepted and not yet reported. It can't be lowered
  below that count, but they can pause new offers instead.
- When a referee's reviews come to equal their limit, all their open offers are taken back at once
  (`no_room`), or expire if they're past their deadline. Until then, neither a lower limit nor a
  pause ends an offer.

**Conflicts and panels**
- A coauthor is recent for 48 months, counting the day itself, until midnight UTC. A date in the
  future is recent.
- A conflict that comes up later takes back an offer or an accepted review at once (`conflicted`).
  A report is kept, and its writer rejoins the panel when the conflict ends. If the service is down
  then, it catches up when it starts, but an offer that's past its deadline by then expires.
- Someone who has accepted keeps their seat even if they no longer know any of the subjects.
- A panel may be larger than required, when a subject still lacks a reader or a referee returns.
- Panels and standings are worked out from today's records, even for a closed manuscript. So a
  complete panel can reopen until its manuscript is closed.
- Closing a manuscript takes back its offers and its unreported reviews (`not_needed`).
- Before any request is served, an upgrade takes manuscripts from colleagues who were missed, and
  offers from referees who are at their limit.

**Coauthorships and names**
- Authors and coauthors have to be recorded as people first.
- A manuscript is one coauthorship for each pair that it has ever listed, from the day that it's
  entered. Putting an author back records it again only if an editor removed one of that day which
  may have been this one, and each removal is made up for once. The exception is an author who was
  left off by a release that didn't count removals, who is recorded again.
- A removal takes away one coauthorship, so one that's entered twice has to be removed twice. A pair
  has to be left one from the day of each open manuscript that lists them both.
- Workplaces and subjects are stored, shown and compared in one plain spelling. It's in lower case,
  without extra spaces, full-width letters, or invisible or control characters, and has one style of
  dash, apostrophe (U+02B9, U+02BB to U+02BF and ‚ ‛ ‹ › included) and quote (U+02BA and « » ‟
  included). The Turkish ı and İ count as i. A new name with nothing visible in it is refused.
  In matching workplaces, a symbol counts as punctuation, ø, ł and đ count as o, l and d, and one
  that's all punctuation goes by its spelling. A conflict gives the author's spelling.

**Access**
- Anyone can make an account, which opens nothing until an editor links it to a referee or the
  chief makes it an editor's. The editor has to find out whose account it is first.
- Any editor may link a referee who has no account and has never reported, even if the chief removed
  an earlier link. For any other change of a link they get 403, unless the request changes nothing
  or is refused for another reason.
- Offers, reviews, reports and a pause belong to the referee, and go to whichever account is linked.
  An account loses its access as soon as its link is removed.
- What the chief says of which person an account is outlasts dismissal and reappointment, and may
  come before the appointment. Several accounts may be one person. A link to a referee doesn't say
  who an account is.
- Rule 7 is about the paper that a request names. What an editor does to the records, or to another
  manuscript, still brings their own paper any conflict or wave that follows from it.
- A referee sees the authors' names with an offer. They can tell that their own offer was taken
  back, or that it came late, and so guess that someone has answered, but they can't tell who.
